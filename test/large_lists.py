#!/usr/bin/env python3
"""Times the built page on lists of 3,000 of Apache's Redirect lines, and reads back its answers."""
import sys

sys.dont_write_bytecode = True
from chromium import Tab


def numbered(pattern, count):
    return [pattern.replace("N", str(n)) for n in range(count)]


print("To the home page")
with Tab() as tab:
    tab.start_register(["/", "/shop"] + numbered("/new/pN", 2000))
    lines = numbered("Redirect 301 /old/pN /new/pN", 2000) + numbered("Redirect 301 /gone/pN /", 1000)
    tab.step("the paste", tab.paste, "Redirects", lines)
    assert tab.texts(".stats dd") == ["+2,002", "+5,000", "+0", "+0"]
    assert tab.texts(".remarks > b") == ["1,000 lines will be altered."]
    tab.step("a key", tab.paste, "Printed short links", ["b"])

into, out_of = numbered("Redirect 301 /old/pN /blog", 1500), numbered("Redirect 301 /blog/pN /new/pN", 1500)
for name, lines in [("Into a section and out", into + out_of), ("Out of a section and in", out_of + into)]:
    print(name)
    with Tab() as tab:
        tab.start_register(["/", "/blog"] + numbered("/new/pN", 1500))
        tab.step("the paste", tab.paste, "Redirects", lines)
        assert tab.texts(".stats dd") == ["+1,502", "+6,000", "+0", "+0"] and not tab.texts(".remarks")
        tab.step("saving it", tab.click, "Start the register")
        tab.step("a reload", tab.load, "paste")
        tab.step("a printed link", tab.paste, "Printed short links", ["bit.ly/x /new/p1"])
        assert not tab.texts(".remarks")
        tab.step("saving it", tab.click, "Add to the register")
        tab.remove("/blog/p0")
        saved = tab.saved()
        assert (len(saved["forwards"]), len(saved["sections"])) == (2999, 3000)
        assert "/blog/p0" not in saved["forwards"] and saved["short_links"] == {"bit.ly/x": ["/new/p1"]}
