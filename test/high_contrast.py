#!/usr/bin/env -S python3 -B
"""Checks the page under Chromium's forced colours, which stand in for a high-contrast theme."""
import unittest

from chromium import open_tab

NIGHT, PINK, PALE = "rgb(13, 20, 36)", "rgb(255, 92, 138)", "rgb(255, 251, 234)"
BLACK, TEAL, BROWN = "rgb(0, 0, 0)", "rgb(24, 122, 102)", "rgb(168, 90, 20)"
THEMES = ["light", "dark"]


def set_theme(theme, is_forced):
    features = {"prefers-color-scheme": theme, "forced-colors": "active" if is_forced else "none"}
    tab.call(
        "Emulation.setEmulatedMedia",
        features=[{"name": name, "value": value} for name, value in features.items()],
    )
    tab.wait_until_drawn()


def styles(selector, name):
    return tab.run(
        """(selector, name) => {
          for (const fade of document.getAnimations()) fade.finish()
          return [...document.querySelectorAll(selector)].map(it => getComputedStyle(it)[name])
        }""",
        selector,
        name,
    )


class HighContrast(unittest.TestCase):
    def test_a_failed_lamp_leaves_dark_ground_and_pink_patches(self):
        for theme in THEMES:
            with self.subTest(theme=theme):
                set_theme(theme, is_forced=True)
                tab.open_afresh()
                tab.enter("Failed lamp", "Lamp 3 out")
                dunlin = "[aria-label=Dunlin]"
                self.assertEqual(tab.texts(f"{dunlin} .caption strong"), ["97 m dark in 3 patches"])
                self.assertEqual(styles(f"{dunlin} .strip", "backgroundColor"), [NIGHT])
                hatchings = styles(f"{dunlin} .patch", "backgroundImage")
                self.assertEqual([PINK in it for it in hatchings], [True] * 3)
                self.assertEqual(
                    styles(f"{dunlin} .lamp", "backgroundColor"), [PALE] * 2 + [BLACK] + [PALE] * 3
                )

                self.assertEqual(len(set(styles(".bands [class]", "borderTopColor"))), 10)
                for name, colour in [("Curlew", TEAL), ("Bittern", BROWN)]:
                    band = f".weight-evenness [title^={name}]"
                    self.assertEqual(styles(band, "backgroundColor"), [colour])


with open_tab() as tab:
    unittest.main()
