#!/usr/bin/env python3
"""Tries every control in windows of many sizes, by asking the browser what lies on top."""
import random

from driver import open_tab

# It gives a list of what's wrong.
INSPECT = """(() => {
  const isWhole = control => {
    const { left, top, right, bottom } = control.getBoundingClientRect()
    const [x, y] = [(left + right) / 2, (top + bottom) / 2]
    const isOnTop = ([x, y]) => control.contains(document.elementFromPoint(x, y))
    return left >= 0 && top > -1 && right <= innerWidth && bottom < innerHeight + 1
      && [[x, y], [left + 1, y], [right - 1, y], [x, top + 1], [x, bottom - 1]].every(isOnTop)
  }
  const canBeReached = control => ['end', 'center'].some(block => {
    control.scrollIntoView({ block, behavior: 'instant' })
    return isWhole(control)
  })
  const faults = [...document.querySelectorAll('button, input, select')]
    .filter(control => !canBeReached(control))
    .map(control => control.ariaLabel || control.id || control.textContent || control.type)

  // A picture that's above the controls, and not beside them, has to leave them room.
  scrollTo(0, document.body.scrollHeight)
  const stage = document.querySelector('.stage').getBoundingClientRect()
  if (stage.left == 0 && innerHeight - stage.bottom < 120) faults.push('no room')
  return faults.join(', ')
})()"""


# The layout changes at 656 and 832 pixels, and a window that's nearly square has the least room.
def window_sizes():
    dice = random.Random(1)
    sizes = [(width, height) for width in [320, 655, 656, 667, 832, 833] for height in [280, 375, 900]]
    sizes += [(width, width + more) for width in [320, 412, 832] for more in range(-20, 221, 20)]
    return sizes + [(dice.randint(320, 1100), dice.randint(280, 1000)) for _ in range(25)]


def every_control_can_be_brought_wholly_into_view(tab):
    faults = []
    for is_touched in [True, False]:
        tab.call("Emulation.setTouchEmulationEnabled", enabled=is_touched)
        for sheet, showing in [
            ("a4_wide_white_fit", "Watch it grow"),
            ("in8x10_wide_white_fit", "The plate"),
            ("a4_upright_white_life", "The plate"),
        ]:
            tab.visit(sheet)
            tab.run("HTMLCanvasElement.prototype.getContext = () => null")  # Painting only takes time.
            tab.click(showing)
            for width, height in window_sizes():
                size = {"width": width, "height": height, "deviceScaleFactor": 1}
                tab.call("Emulation.setDeviceMetricsOverride", mobile=is_touched, **size)
                tab.next_frame()
                if fault := tab.run(INSPECT):
                    faults.append(f"{width} × {height}, {is_touched=}, {sheet}, {showing}: {fault}")
    assert not faults, "\n".join([f"{len(faults)} windows are at fault", *faults])


if __name__ == "__main__":
    with open_tab() as tab:
        tab.reduce_motion()
        every_control_can_be_brought_wholly_into_view(tab)
