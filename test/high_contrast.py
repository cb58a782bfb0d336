#!/usr/bin/env -S python3 -B
"""Checks the page under Chromium's forced colours, which stand in for a high-contrast theme."""
import unittest

from chromium import PageTest
from page import BLACK, LIT_LAMP, NIGHT, PATCH_PINK, tour

TEAL, AMBER = "rgb(24, 122, 102)", "rgb(168, 90, 20)"
THEMES = ["light", "dark"]
SECTIONS_WITH_PLANS = ["Compare", "Street", "Report"]

# Colour is what these mean.
PICTURES = ".strip, .strip *, .leads, .leads *, .key i"
PAINTS = ["color", "background", "border", "boxShadow", "fill", "stroke", "textDecoration"]

# Stet's look gives the chosen tab or button the theme's own colours by hand.
UNTHEMED = f"body :not({PICTURES}, .bands, .bands *, svg, svg *, [aria-selected], [aria-pressed])"


def set_theme(tab, theme, is_forced):
    features = {"prefers-color-scheme": theme, "forced-colors": "active" if is_forced else "none"}
    tab.call(
        "Emulation.setEmulatedMedia",
        features=[{"name": name, "value": value} for name, value in features.items()],
    )
    tab.wait_until_drawn()


def styles(tab, selector, name):
    return tab.run(
        """(selector, name) => {
          for (const fade of document.getAnimations()) fade.finish()
          return [...document.querySelectorAll(selector)].map(it => getComputedStyle(it)[name])
        }""",
        selector,
        name,
    )


def paints(tab):
    found = {name: styles(tab, PICTURES, name) for name in PAINTS}
    return {**found, "key": styles(tab, ".bands span", "borderTop")}


class HighContrast(PageTest):
    def test_a_failed_lamp_leaves_dark_ground_and_pink_patches(self):
        for theme in THEMES:
            with self.subTest(theme=theme):
                set_theme(self.tab, theme, is_forced=True)
                self.tab.open_afresh()
                self.tab.enter("Failed lamp", "Lamp 3 out")
                dunlin = "[aria-label=Dunlin]"
                caption = self.tab.texts(f"{dunlin} .caption strong")
                self.assertEqual(caption, ["97 m dark in 3 patches"])
                self.assertEqual(styles(self.tab, f"{dunlin} .strip", "backgroundColor"), [NIGHT])
                hatchings = styles(self.tab, f"{dunlin} .patch", "backgroundImage")
                self.assertEqual([PATCH_PINK in it for it in hatchings], [True] * 3)
                lamps = styles(self.tab, f"{dunlin} .lamp", "backgroundColor")
                self.assertEqual(lamps, [LIT_LAMP] * 2 + [BLACK] + [LIT_LAMP] * 3)

                self.assertEqual(len(set(styles(self.tab, ".bands [class]", "borderTopColor"))), 10)
                for name, colour in [("Curlew", TEAL), ("Bittern", AMBER)]:
                    band = f".weight-evenness [title^={name}]"
                    self.assertEqual(styles(self.tab, band, "backgroundColor"), [colour])

    def test_the_pictures_look_as_usual_and_the_rest_follows_the_theme(self):
        places = tour(self.tab, SECTIONS_WITH_PLANS)
        for place, theme in ((place, theme) for place in places for theme in THEMES):
            with self.subTest(place=place, theme=theme):
                set_theme(self.tab, theme, is_forced=False)
                usual = paints(self.tab)
                self.assertTrue(all(usual.values()))
                set_theme(self.tab, theme, is_forced=True)
                changed = [name for name, now in paints(self.tab).items() if now != usual[name]]
                self.assertEqual(changed, [])

                self.assertEqual(set(styles(self.tab, UNTHEMED, "forcedColorAdjust")), {"auto"})
                ink = styles(self.tab, "main h2", "color")[0]
                self.assertEqual(set(styles(self.tab, ".key span", "color")), {ink})


unittest.main()
