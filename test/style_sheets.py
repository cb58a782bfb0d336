#!/usr/bin/env -S python3 -B
"""Checks that every rule in a view's own style sheet reaches some element.

x.css styles only the elements that x.stet makes, and the compiler says nothing about a rule whose
markup is in another file. If a new rule needs a state that the tour doesn't reach, add a stop.
"""
import pathlib
import unittest

from chromium import PageTest
from page import tour

# A build marks the rules of option_card.css with an attribute such as data-css-optioncardb73245.
READ_RULES = """names => {
  const within = parent => [...parent.cssRules ?? []].flatMap(it => [it, ...within(it)])
  const selectors = [...document.styleSheets].flatMap(within).map(it => it.selectorText ?? "")
  const isUsed = it => !!document.querySelector(it.replace(/:hover|:invalid|::before/g, ""))
  return names.flatMap(name => {
    const mark = new RegExp(`data-css-${name.replaceAll("_", "")}[0-9a-f]{6}]`)
    return selectors.filter(it => mark.test(it)).map(it => [name, it, isUsed(it)])
  })
}"""


def stops(tab):
    """The tour, and then the start of a drag."""
    yield from tour(tab, ["Compare", "Report", "Lanterns", "Street"])
    tab.hover("[aria-label='Move column 1']")
    tab.mouse("mousePressed")
    yield "a drag"


class StyleSheets(PageTest):
    maxDiff = None

    def test_every_rule_styles_something(self):
        sheets = {path.stem for path in pathlib.Path("site/src").rglob("*.css")}
        seen = [rule for _ in stops(self.tab) for rule in self.tab.run(READ_RULES, list(sheets))]

        rules = {(sheet, selector) for sheet, selector, _ in seen}
        used = {(sheet, selector) for sheet, selector, is_used in seen if is_used}
        self.assertTrue(rules)
        self.assertEqual({sheet for sheet, _ in rules}, sheets)
        self.assertEqual(sorted(rules - used), [])


unittest.main()
