#!/usr/bin/env -S python3 -B
"""Checks the page under Chromium's forced colours, which stand in for a high-contrast theme."""
import unittest

from chromium import enter_scheme, open_tab

NIGHT, PINK, PALE = "rgb(13, 20, 36)", "rgb(255, 92, 138)", "rgb(255, 251, 234)"
BLACK, TEAL, BROWN = "rgb(0, 0, 0)", "rgb(24, 122, 102)", "rgb(168, 90, 20)"
THEMES = ["light", "dark"]

# Colour is what these mean.
PICTURES = ".strip, .strip *, .leads, .leads *, .key i"
PAINTS = ["color", "background", "border", "boxShadow", "fill", "stroke", "textDecoration"]

# Stet's look gives the chosen tab or button the theme's own colours by hand.
UNTHEMED = f"body :not({PICTURES}, .bands, .bands *, svg, svg *, [aria-selected], [aria-pressed])"


def set_theme(theme, is_forced):
    features = {"prefers-color-scheme": theme, "forced-colors": "active" if is_forced else "none"}
    tab.call(
        "Emulation.setEmulatedMedia",
        features=[{"name": name, "value": value} for name, value in features.items()],
    )
    tab.wait_until_drawn()


def styles(selector, name):
    return tab.run(
        """(selector, name) => {
          for (const fade of document.getAnimations()) fade.finish()
          return [...document.querySelectorAll(selector)].map(it => getComputedStyle(it)[name])
        }""",
        selector,
        name,
    )


def paints():
    found = {name: styles(PICTURES, name) for name in PAINTS}
    return {**found, "key": styles(".bands span", "borderTop")}


def tour():
    """Stops at each screen that has a plan."""
    tab.open_afresh()
    enter_scheme(tab, "Mix", "Dunlin", {3: "Bittern"})
    yield "a scheme's form"
    tab.click("dialog button", "Save")
    tab.click("[role=tab]", "Compare")
    tab.enter("Failed lamp", "Lamp 3 out")
    for section in ["Compare", "Street", "Report"]:
        tab.click("[role=tab]", section)
        yield section


class HighContrast(unittest.TestCase):
    def test_a_failed_lamp_leaves_dark_ground_and_pink_patches(self):
        for theme in THEMES:
            with self.subTest(theme=theme):
                set_theme(theme, is_forced=True)
                tab.open_afresh()
                tab.enter("Failed lamp", "Lamp 3 out")
                dunlin = "[aria-label=Dunlin]"
                self.assertEqual(tab.texts(f"{dunlin} .caption strong"), ["97 m dark in 3 patches"])
                self.assertEqual(styles(f"{dunlin} .strip", "backgroundColor"), [NIGHT])
                hatchings = styles(f"{dunlin} .patch", "backgroundImage")
                self.assertEqual([PINK in it for it in hatchings], [True] * 3)
                self.assertEqual(
                    styles(f"{dunlin} .lamp", "backgroundColor"), [PALE] * 2 + [BLACK] + [PALE] * 3
                )

                self.assertEqual(len(set(styles(".bands [class]", "borderTopColor"))), 10)
                for name, colour in [("Curlew", TEAL), ("Bittern", BROWN)]:
                    band = f".weight-evenness [title^={name}]"
                    self.assertEqual(styles(band, "backgroundColor"), [colour])

    def test_the_pictures_look_as_usual_and_the_rest_follows_the_theme(self):
        for place, theme in ((place, theme) for place in tour() for theme in THEMES):
            with self.subTest(place=place, theme=theme):
                set_theme(theme, is_forced=False)
                usual = paints()
                self.assertTrue(all(usual.values()))
                set_theme(theme, is_forced=True)
                self.assertEqual([name for name, now in paints().items() if now != usual[name]], [])

                self.assertEqual(set(styles(UNTHEMED, "forcedColorAdjust")), {"auto"})
                ink = styles("main h2", "color")[0]
                self.assertEqual(set(styles(".key span", "color")), {ink})


with open_tab() as tab:
    unittest.main()
