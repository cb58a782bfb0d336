#!/usr/bin/env -S python3 -B
"""Checks that no name is cut off, wherever it's written and however wide the window is."""
import unittest

from chromium import PageTest
from page import enter_scheme

LANTERNS = ["Northlight Urbis 24LED 3000K", "NORTHLIGHTURBIS24LED4000KNEMA7", "W" * 30]
SCHEME = "M" * 30
DESCRIPTIONS = ["Side-entry, asymmetric optic with rear shield and a 7-pin NEMA socket", "", "W" * 80]
WIDTHS = [*range(360, 1300, 40), 1920]

# A select shows its names whole once it's open. A slider's band can be any size, however small.
READ_NAMES = """names => {
  const isHiddenBy = (parent, line) => {
    const style = getComputedStyle(parent), box = parent.getBoundingClientRect()
    const canScroll = overflow => ["auto", "scroll"].includes(overflow)
    const left = box.left - (canScroll(style.overflowX) ? parent.scrollLeft : 0)
    const top = box.top - (canScroll(style.overflowY) ? parent.scrollTop : 0)
    const right = canScroll(style.overflowX) ? left + parent.scrollWidth : box.right
    const bottom = canScroll(style.overflowY) ? top + parent.scrollHeight : box.bottom
    const hasEdges = style.overflowX != "visible" || parent.matches("td, th")
    return hasEdges && (line.left < left - 1 || line.right > right + 1)
      || style.overflowY != "visible" && (line.top < top - 1 || line.bottom > bottom + 1)
  }

  const front = document.querySelector("dialog[open]") ?? document.body
  const found = [], texts = document.createTreeWalker(front, NodeFilter.SHOW_TEXT)
  for (let text; text = texts.nextNode();) {
    if (text.parentElement.closest("select, .leads, .sr-only")) continue
    for (const name of names.filter(it => text.data.includes(it))) {
      const range = new Range(), start = text.data.indexOf(name)
      range.setStart(text, start)
      range.setEnd(text, start + name.length)
      const lines = [...range.getClientRects()]
      let isCut = false
      for (let parent = text.parentElement; front.contains(parent); parent = parent.parentElement) {
        isCut ||= lines.some(line => isHiddenBy(parent, line))
      }
      if (lines.length) found.push([name, isCut])
    }
  }
  return found
}"""


def add_lantern(tab, **fields):
    tab.click("button", "Add a lantern")
    for name, entry in {"lumens": 3100, "watts": 24, "price": 410, "life": 25, **fields}.items():
        tab.click(f"dialog [name={name}]")
        tab.call("Input.insertText", text=str(entry))
    tab.click("dialog button", "Save")


def places_with_names(tab):
    """Stops wherever the long names are written, and gives those that should be there."""
    tab.open_afresh()
    tab.click("[role=tab]", "Lanterns")
    for name, description in zip(LANTERNS, DESCRIPTIONS):
        add_lantern(tab, name=name, description=description)
    for control in ["Edit", "Delete"]:
        tab.click(f"[aria-label='{control} {LANTERNS[2]}']")
        yield control, [LANTERNS[2]]
        tab.click("dialog button", "Cancel")
    enter_scheme(tab, SCHEME, LANTERNS[0], {1: LANTERNS[1], 2: LANTERNS[2]})
    yield "a scheme's form", LANTERNS
    tab.click("dialog button", "Save")
    for section in ["Lanterns", "Compare", "Report"]:
        tab.click("[role=tab]", section)
        yield section, [*LANTERNS, SCHEME]


class WholeNames(PageTest):
    def test_every_name_is_shown_whole(self):
        cut_off = {}
        for place, names in places_with_names(self.tab):
            for width in WIDTHS:
                self.tab.resize(width)
                found = self.tab.run(READ_NAMES, names)
                self.assertEqual({name for name, _ in found}, set(names), (place, width))
                if any(is_cut for _, is_cut in found):
                    cut_off.setdefault(place, []).append(width)

        self.assertFalse(cut_off)


unittest.main()
