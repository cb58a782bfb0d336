#!/usr/bin/env -S python3 -B
"""Checks that every rule in a view's own style sheet reaches some element.

x.css styles only the elements that x.stet makes, and the compiler says nothing about a rule whose
markup is in another file. If a new rule needs a state that the tour doesn't reach, add a stop.
"""
import pathlib
import unittest

from chromium import enter_scheme, open_tab

# A build marks the rules of option_card.css with an attribute such as data-css-optioncardb73245.
READ_RULES = """names => {
  const within = parent => [...parent.cssRules ?? []].flatMap(it => [it, ...within(it)])
  const selectors = [...document.styleSheets].flatMap(within).map(it => it.selectorText ?? "")
  const isUsed = it => !!document.querySelector(it.replace(/:hover|:invalid|::before/g, ""))
  return names.flatMap(name => {
    const mark = new RegExp(`data-css-${name.replaceAll("_", "")}[0-9a-f]{6}]`)
    return selectors.filter(it => mark.test(it)).map(it => [name, it, isUsed(it)])
  })
}"""


def tour(tab):
    tab.open_afresh()
    enter_scheme(tab, "Mix", "Dunlin", {3: "Bittern"})
    yield
    tab.click("dialog button", "Save")
    tab.click("[role=tab]", "Compare")
    tab.enter("Failed lamp", "Lamp 1 out")
    for section in ["Compare", "Report", "Lanterns", "Street"]:
        tab.click("[role=tab]", section)
        yield
    tab.hover("[aria-label='Move column 1']")
    tab.mouse("mousePressed")
    yield


class StyleSheets(unittest.TestCase):
    maxDiff = None

    def test_every_rule_styles_something(self):
        sheets = {path.stem for path in pathlib.Path("site/src").rglob("*.css")}
        with open_tab() as tab:
            seen = [rule for _ in tour(tab) for rule in tab.run(READ_RULES, list(sheets))]

        rules = {(sheet, selector) for sheet, selector, _ in seen}
        used = {(sheet, selector) for sheet, selector, is_used in seen if is_used}
        self.assertTrue(rules)
        self.assertEqual({sheet for sheet, _ in rules}, sheets)
        self.assertEqual(sorted(rules - used), [])


unittest.main()
