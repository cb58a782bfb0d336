#!/usr/bin/env -S python3 -B
"""Checks that the work outlasts a browser that's killed, which a page test can't do."""
import tempfile
import time
import unittest

from chromium import Tab, serve_site, start_chromium

READ_WEIGHT = """() => document.querySelector("[aria-label='Evenness slider']").value"""


class Crash(unittest.TestCase):
    def test_the_latest_change_outlasts_a_killed_browser(self):
        address = serve_site()
        with tempfile.TemporaryDirectory(ignore_cleanup_errors=True) as profile:
            with start_chromium(profile) as browser:
                tab = Tab(browser, address)
                tab.open()
                for weight in ["50", "60"]:
                    tab.enter("Evenness slider", weight)
                    # Chromium writes localStorage's first change after 5 s, and the next after 60.
                    time.sleep(7)
                browser.kill()

            time.sleep(2)  # Its helpers take a moment to let go of the profile.
            with start_chromium(profile) as browser:
                tab = Tab(browser, address)
                tab.open()
                deadline = time.monotonic() + 20
                while tab.run(READ_WEIGHT) != "60" and time.monotonic() < deadline:
                    time.sleep(0.1)
                self.assertEqual(tab.run(READ_WEIGHT), "60")


unittest.main()
