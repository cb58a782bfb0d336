#!/usr/bin/env -S python3 -B
"""Reads back the colours that Chromium gives the lamps, captions, frames and bands on Compare."""
import colorsys
import itertools
import re
import unittest

from chromium import PageTest
from page import BLACK, CAPTION_PINK, LIT_LAMP, NIGHT, PATCH_PINK, WHITE, enter_scheme

GREY = "rgb(180, 189, 208)"
HALO = "rgba(255, 255, 255, 0.533) 0px 0px 0px 3px"
OUT = {"fill": BLACK, "ring": f"2px solid {PATCH_PINK}", "ink": WHITE, "line": "line-through"}
LIT = {
    "fill": LIT_LAMP,
    "ring": "1px solid rgb(92, 72, 19)",
    "ink": "rgb(51, 39, 10)",
    "line": "none",
}

READ_CARDS = """() => {
  for (const fade of document.getAnimations()) fade.finish()
  const style = getComputedStyle
  return [...document.querySelectorAll(".option")].map(card => {
    const all = selector => [...card.querySelectorAll(selector)]
    const lamps = all(".lamp").sort((a, b) => a.textContent - b.textContent).map(it => style(it))
    return {
      lamps: lamps.map(it => (
        { fill: it.backgroundColor, ring: it.border, ink: it.color, line: it.textDecorationLine }
      )),
      shadows: lamps.map(it => it.boxShadow),
      corners: lamps.map(it => it.borderRadius),
      patches: all(".patch").length,
      band: style(card.querySelector(".caption")).backgroundColor,
      lines: all(".caption > *").map(it => [it.textContent, style(it).color]),
    }
  })
}"""

READ_FRAMES_AND_BANDS = """name => ({
  frames: [...document.querySelectorAll(".option")].map(it => getComputedStyle(it).borderTopColor),
  bands: [...document.querySelectorAll(`.leads [title^="${name} wins"]`)]
    .map(it => getComputedStyle(it).backgroundColor),
})"""


def is_red(colour):
    """Counts anything within 25 degrees of red, which takes in rose and brick."""
    hue, _, _ = colorsys.rgb_to_hsv(*map(int, re.findall(r"\d+", colour)))
    return not 25 < hue * 360 < 335


def lamp(lantern, number):
    return f"[aria-label={lantern}] [aria-label='Knock out lamp {number}']"


class CardColours(PageTest):
    def setUp(self):
        self.tab.open_afresh()

    def expect_out(self, failed, of=6):
        expected = [OUT if number == failed else LIT for number in range(1, of + 1)]
        cards = self.tab.run(READ_CARDS)
        self.assertTrue(cards)
        for card in cards:
            self.assertEqual(card["lamps"], expected)

    def first_lines(self):
        return [card["lines"][0] for card in self.tab.run(READ_CARDS)]

    def test_at_first_every_lamp_is_lit_and_only_dunlin_is_pink(self):
        self.expect_out(None)
        self.assertEqual(self.first_lines()[:3], [["No dark patches", WHITE]] * 3)
        dunlin = self.tab.run(READ_CARDS)[3]
        self.assertEqual(dunlin["band"], NIGHT)
        self.assertEqual(
            dunlin["lines"], [["35 m dark in 3 patches", CAPTION_PINK], ["Darkest 0.68 lux", GREY]]
        )

    def test_a_pressed_lamp_is_out_in_every_strip_until_it_is_pressed_again(self):
        before = self.tab.run(READ_CARDS)
        self.tab.click(lamp("Curlew", 3))
        self.expect_out(3)
        self.assertEqual(
            [(words.split(" dark")[0], colour) for words, colour in self.first_lines()],
            [(length, CAPTION_PINK) for length in ["75 m", "50 m", "74 m", "97 m"]],
        )

        self.tab.click(lamp("Curlew", 3))
        self.tab.hover("h1")
        self.assertEqual(self.tab.run(READ_CARDS), before)

    def test_only_the_last_lamp_to_be_chosen_is_out(self):
        self.tab.enter("Failed lamp", "Lamp 3 out")
        self.tab.enter("Failed lamp", "Lamp 5 out")
        self.expect_out(5)
        avocet, bittern, *_ = self.tab.run(READ_CARDS)
        self.assertEqual(avocet["lines"][0], ["38 m dark in 2 patches", CAPTION_PINK])
        self.assertEqual(bittern["lines"], [["No dark patches", WHITE], ["Darkest 1.01 lux", GREY]])
        self.assertEqual(self.tab.texts(".leader h3, .leader .total"), ["Curlew", "58.80"])

    def test_a_schemes_other_lanterns_have_square_markers_whether_lit_or_out(self):
        enter_scheme(self.tab, "Gap mix", "Dunlin", {3: "Bittern", 6: "Bittern"})
        self.tab.click("dialog button", "Save")
        self.tab.click("[role=tab]", "Compare")
        self.tab.enter("Failed lamp", "Lamp 3 out")
        self.expect_out(3)
        self.assertEqual(self.first_lines()[4], ["95 m dark in 2 patches", CAPTION_PINK])
        corners = [card["corners"] for card in self.tab.run(READ_CARDS)]
        self.assertEqual(corners, [["50%"] * 6] * 4 + [["50%", "50%", "0px"] * 2])

    def test_the_first_scheme_has_a_colour_of_its_own_that_is_not_red_as_the_catalogue_shrinks(self):
        self.tab.enter("Spill slider", "40")
        enter_scheme(self.tab, "Gap mix", "Dunlin", {3: "Bittern", 6: "Bittern"})
        self.tab.click("dialog button", "Save")
        for deleted in [None, "Godwit", "Fulmar", "Egret", "Avocet"]:
            if deleted:
                self.tab.click("[role=tab]", "Lanterns")
                self.tab.click(f"[aria-label='Delete {deleted}']")
                self.tab.click("dialog button", "Delete")
            self.tab.click("[role=tab]", "Compare")
            with self.subTest(deleted=deleted):
                self.assertEqual(self.tab.texts(".leader h3"), ["Gap mix"])
                self.assertNotIn(deleted, self.tab.texts(".tick-box"))
                seen = self.tab.run(READ_FRAMES_AND_BANDS, "Gap mix")
                *lanterns, scheme = seen["frames"]
                self.assertFalse(is_red(scheme), scheme)
                self.assertNotIn(scheme, lanterns)
                self.assertEqual(seen["bands"], [scheme] * 4)

    def test_a_dimmed_lamp_is_not_out(self):
        self.tab.click("button", "Late night")
        self.expect_out(None)
        self.assertEqual(
            self.first_lines()[1:3],
            [["No dark patches", WHITE], ["38 m dark in 3 patches", CAPTION_PINK]],
        )

    def test_the_lamp_under_the_pointer_has_a_halo_whether_lit_or_out(self):
        self.tab.enter("Failed lamp", "Lamp 3 out")
        for number in [2, 3]:
            self.tab.hover(lamp("Avocet", number))
            shadows = [shadow for card in self.tab.run(READ_CARDS) for shadow in card["shadows"]]
            self.assertEqual([n for n, it in enumerate(shadows, 1) if it == HALO], [number])
            self.expect_out(3)

    def expect_pink_just_where_dark(self, minimum):
        for card in self.tab.run(READ_CARDS):
            (_, first_colour), (darkest, second_colour) = card["lines"]
            is_dark = card["patches"] > 0
            self.assertEqual(is_dark, float(darkest.split()[1]) < float(minimum))
            self.assertEqual(first_colour, CAPTION_PINK if is_dark else WHITE)
            self.assertEqual((second_colour, card["band"]), (GREY, NIGHT))

    def test_in_every_trial_just_the_failed_lamp_is_out_and_just_the_dark_strips_are_pink(self):
        for lantern in ["Egret", "Fulmar", "Godwit"]:
            self.tab.click(f"[aria-label='Compare {lantern}']")
        streets = [("Alder Road", 6), ("Foundry Terrace", 5), ("Limes Avenue", 6)]
        for (street, lamps), output in itertools.product(streets, ["Full output", "Late night"]):
            self.tab.enter("Street to appraise", street)
            self.tab.click("button", output)
            for failed in [*range(1, lamps + 1), None]:
                choice = f"Lamp {failed} out" if failed else "All lamps working"
                self.tab.enter("Failed lamp", choice)
                with self.subTest(street=street, output=output, failed=failed):
                    self.assertEqual(len(self.tab.texts(".option")), 7)
                    self.expect_out(failed, of=lamps)
                    self.expect_pink_just_where_dark("1.00")

    def test_a_caption_turns_pink_only_once_the_minimum_is_above_its_darkest_reading(self):
        for index, darkest in enumerate([1.15, 1.96, 1.21, 0.68]):
            just_above = f"{darkest + 0.01:.2f}"
            for minimum, colour in [(f"{darkest}", WHITE), (just_above, CAPTION_PINK)]:
                self.tab.enter("Minimum light (lux)", minimum)
                self.assertEqual(self.first_lines()[index][1], colour)
                self.expect_pink_just_where_dark(minimum)


unittest.main()
