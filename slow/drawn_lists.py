#!/usr/bin/env python3
"""Times the built page on drawn lists of 3,000 Redirect lines, whose sections lead into each other.

    stet build && SITE=site/tmp/site slow/drawn_lists.py [SEED ...]
"""
import os, random, sys

sys.dont_write_bytecode = True
sys.path.append(os.path.join(os.path.dirname(__file__), "..", "test"))
from chromium import Tab

LAST_TARGETS = ["/new/pN", "/shop", "/", "/s0", "https://shop.example/pN", "https://bit.ly/x", "/new/pN"]


def draw(seed):
    """Each layer's lines lead into the next layer's section. A few others lead in or out, or hold one."""
    rng = random.Random(seed)
    layers = rng.choice([2, 2, 3, 5])
    targets = [f"/s{layer + 1}" for layer in range(layers - 1)] + [LAST_TARGETS[seed % len(LAST_TARGETS)]]
    rules = [f"/s{layer}/pN {to}".replace("N", str(n)) for layer, to in enumerate(targets) for n in range(3000 // layers)]
    order = rng.choice(["forwards", "backwards", "shuffled"])
    if order == "backwards":
        rules.reverse()
    if order == "shuffled":
        rng.shuffle(rules)
    last = f"/s{layers - 1}"
    before = [it for it in ["/ancient /s0", f"{last}/go https://bit.ly/x", f"{last}/l https://bit.ly"] if rng.random() < 0.5]
    after = [it for it in [f"{last} /other", "/s0 /s1"] if rng.random() < 0.4]
    is_link_known = rng.random() < 0.5
    print(f"Seed {seed}: {targets}, {order}, with {before + after}, {'after' if is_link_known else 'before'} a short link")
    return [[f"Redirect 301 {it}" for it in part] for part in (before, rules + after)], is_link_known


for seed in [int(it) for it in sys.argv[1:]] or range(28):
    (first_lines, lines), is_link_known = draw(seed)
    with Tab() as tab:
        tab.start_register(["/", "/shop"] + [f"/new/p{n}" for n in range(1500)])
        tab.paste("Redirects", first_lines)
        tab.paste("Printed short links", ["bit.ly/x /new/p1"] if is_link_known else [])
        tab.click("Start the register")
        tab.click("Paste in")
        tab.step("the paste", tab.paste, "Redirects", lines)
        tab.step("saving it", tab.click, "Add to the register")
        tab.step("a reload", tab.load, "paste")
        tab.step("printed links", tab.paste, "Printed short links", ["bit.ly/x /new/p1", "bit.ly/y /new/p2"])
        tab.step("saving them", tab.click, "Add to the register")
        saved = tab.saved()
        for forward in list(saved["forwards"])[10:11] + [f"{it}*" for it in list(saved["sections"])[10:11]]:
            tab.remove(forward)
