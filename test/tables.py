"""Tables far larger than a thermostat's, as lists of lines, for the scripts."""


def names(prefix, count):
    return [f"{prefix}{i}" for i in range(count)]


def switchboard(count):
    """Each output has events of its own, so every setting of them can be reached."""
    lines = [
        "events " + " ".join(names("on", count) + names("off", count)),
        "outputs " + " ".join(names("o", count)),
        "never " + " and ".join(names("o", count)),
        "state idle",
    ]
    for i in range(count):
        lines += [f"on{i}: idle +o{i}", f"off{i}: idle -o{i}"]
    return lines


def latches(count):
    """Each event switches on an output of its own, and nothing switches one off."""
    lines = [
        "events " + " ".join(names("e", count)),
        "outputs " + " ".join(names("o", count)),
        "never o0 without o0",
        "state s",
    ]
    return lines + [f"e{i}: s +o{i}" for i in range(count)]


def chain(states, events, outputs):
    """Only the last state switches anything, which is the slowest case for comparing states."""
    lines = [
        "events " + " ".join(names("e", events)),
        "outputs " + " ".join(names("o", outputs)),
        "never o0",
    ]
    for state in range(states):
        lines += [f"state s{state}"] + [f"e{event}: ignore" for event in range(1, events)]
        if state + 1 < states:
            lines.append(f"e0: s{state + 1}")
    return lines + ["e0: s0 " + " ".join(names("+o", outputs))]


def listener(count):
    """There's one combination, and a condition for each event that remembers it until r."""
    events = names("e", count)
    lines = ["events " + " ".join(events + ["r"]), "state s"]
    lines += [f"{event}: ignore" for event in events + ["r"]]
    lines += [f"never @{event} without (@{event} since @r)" for event in events]
    return lines


def ring(states, outputs):
    """Every state can switch each output on and off, and next leads on to the one after it."""
    lines = [
        "events " + " ".join(["next"] + names("off", outputs) + names("on", outputs)),
        "outputs " + " ".join(names("o", outputs)),
    ]
    for state in range(states):
        lines += [f"state s{state}", f"next: s{(state + 1) % states}"]
        for i in range(outputs):
            lines += [f"off{i}: s{state} -o{i}", f"on{i}: s{state} +o{i}"]
    return lines


def sparse_ring(states, events):
    """A ring with no outputs, and with more events whose cells are all empty."""
    return ring(states, 0) + ["events " + " ".join(names("e", events))]
