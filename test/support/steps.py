"""Works the page, and listens to it."""

# A script for the page, after which the ear records only when each click begins.
RECORD_ONSETS = "ear.processor = 'onsets';"


def listen(tab, seconds):
    tab.run("ear.settle()")
    return tab.run(f"ear.record({seconds})")


def clicks(sound, ear):
    """The second at which each sound begins on the audio clock, after at least 10 ms of quiet."""
    found, last_loud = [], 0
    for i, sample in enumerate(sound[ear]):
        if abs(sample) > 0.02:
            if i - last_loud > sound["rate"] / 100:
                found.append(sound["start"] + i / sound["rate"])
            last_loud = i
    return found


def click(tab, label):
    """Works a button without a pointer, and so without waking the sound."""
    has_label = f"it => (it.ariaLabel ?? it.textContent) == {label!r}"
    tab.run(f"[...document.querySelectorAll('button')].find({has_label}).click()")


def take_over_blueberry(tab, address, before_sound=""):
    """Opens the page with Blueberry as her part, pinned so that she hears it, at Tap's own speed.

    `before_sound` is a script to run in the page before its sound starts.
    """
    tab.visit(address)
    tab.run(before_sound)

    # The key wakes the sound, as the buttons can't.
    tab.press("x")
    for label in ["Tap Blueberry", "Pin Blueberry"]:
        click(tab, label)


def enter(tab, selector, text):
    tab.run(f"document.querySelector({selector!r}).focus()")
    tab.send("Input.insertText", text=text)
    tab.send("Input.dispatchKeyEvent", type="keyDown", key="Enter", text="\r", windowsVirtualKeyCode=13)


def shown_error_ms(tab):
    """It's None if the page says that it can't judge the tap."""
    headline = tab.run("ear.frames(2).then(() => document.querySelector('.report h2').textContent)")
    if headline == "Can’t judge that tap":
        return None
    if headline == "On time":
        return 0
    number, _, verdict = headline.partition(" ms ")
    assert verdict in ["early", "late"], headline
    return int(number) if verdict == "late" else -int(number)


def misjudged_by_ms(tab, bpm, count):
    """Taps A after each of some clicks at this tempo, and gives how far out each verdict was."""
    period = 60 / bpm
    cut = tab.run(f"ear.steadyCut({period})")
    found = []
    for _ in range(count):
        late = tab.run(f"ear.tapLate('a', {cut}, {period}, 0.15)")
        shown = shown_error_ms(tab)

        # A slow machine may tap so late that the next cut is nearer.
        error = (late + period / 2) % period - period / 2
        if shown == 0 and abs(error) <= 0.04:
            error = 0
        found.append(None if shown is None else round(shown - 1000 * error))
    return found
