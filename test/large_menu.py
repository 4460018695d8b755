#!/usr/bin/env python3
"""Pastes a large menu into the built program, $PROGRAM, exports it, and reprices the export.

The prices are found by trying every choice, from the rules in README.md alone.
"""
import fcntl
import itertools
import json
import os
import pty
import random
import struct
import subprocess
import termios
import threading

DISHES = 2000
TABLES = 50
FLAVOURS = 40
rng = random.Random(1)


def reais(cents):
    return f"{cents // 100},{cents % 100:02}"


def make_group():
    """Returns the lines to type, and the group that the export should have."""
    prices = [rng.choice([0, 150, 150, 499, 4001, 6250]) for _ in range(rng.randint(2, 6))]
    count = rng.randint(1, len(prices))
    line, least, most, charge, free = rng.choice([
        (f"choose {count} sides", count, count, "sum", 0),
        (f"escolha até {count} molhos", 0, count, "sum", 0),
        ("first topping free", 0, len(prices), "sum", 1),
        (f"at least {count} toppings\nfirst two free", count, len(prices), "sum", 2),
        ("half and half, charged at the dearer half", 2, 2, "dearest", 0),
        (f"escolha de 1 a {count} sabores, cobrado pela média", 1, count, "average", 0),
        (f"até {count} sabores, cobra-se o mais caro", 1, count, "dearest", 0),
        (f"até {count} adicionais\ncobrado pela média", 0, count, "average", 0),
    ])
    options = [{"name": f"Opção {'ABCDEF'[at]}", "cents": cents} for at, cents in enumerate(prices)]
    if rng.random() < 0.3:
        sold_out = {"name": "Bife", "cents": rng.choice([0, 300, 9000]), "sold_out": True}
        options.insert(rng.randint(0, len(options)), sold_out)
    lines = [line] + [
        f"- {option['name']} {reais(option['cents'])}" + " (esgotado)" * ("sold_out" in option)
        for option in options
    ]
    return lines, {"min": least, "max": most, "charge": charge, "free": free, "options": options}


def price(group, chosen):
    assert group["min"] <= len(chosen) <= group["max"]
    assert not any("sold_out" in option for option in chosen)
    prices = sorted(option["cents"] for option in chosen)
    if not prices:
        return 0
    if group["charge"] == "dearest":
        return max(prices)
    if group["charge"] == "average":
        return -(-sum(prices) // len(prices))
    return sum(prices[group["free"]:])


def every_price(group):
    counts = range(group["min"], group["max"] + 1)
    offered = [option for option in group["options"] if "sold_out" not in option]
    return [price(group, c) for n in counts for c in itertools.combinations(offered, n)]


def run_editor(keys):
    keyboard, terminal = pty.openpty()
    fcntl.ioctl(terminal, termios.TIOCSWINSZ, struct.pack("4H", 24, 80, 0, 0))
    command = [os.environ["PROGRAM"], "menu.txt", "menu.json"]
    program = subprocess.Popen(command, stdin=terminal, stdout=terminal)
    os.close(terminal)
    screen = b""
    while b"quit" not in screen:
        screen += os.read(keyboard, 4096)

    def discard_output():
        try:
            while os.read(keyboard, 4096):
                pass
        except OSError:
            pass  # On Linux, this is how a read says that the program has closed the terminal.

    threading.Thread(target=discard_output, daemon=True).start()
    unsent = keys.encode()
    while unsent:
        unsent = unsent[os.write(keyboard, unsent):]
    try:
        assert program.wait(timeout=60) == 0
    finally:
        program.kill()


lines, typed = [], []
for number in range(DISHES):
    base = rng.randint(1, 9999)
    groups = [make_group() for _ in range(rng.randint(0, 1))]
    if groups:
        groups.append((["Bebida (obrigatório): Suco 5,00, Café ou Chá 3,00 cada"], {
            "min": 1, "max": 1, "charge": "sum", "free": 0,
            "options": [
                {"name": "Suco", "cents": 500},
                {"name": "Café", "cents": 300},
                {"name": "Chá", "cents": 300},
            ],
        }))
    lines += [f"Prato nº {number} R$ {reais(base)}"] + [l for ls, _ in groups for l in ls] + [""]
    typed.append((base, [group for _, group in groups]))

# Tables of flavours. The first five aren't sold in the smallest size, and the last is sold out.
lines.append("tamanhos: Broto, Média, Grande")
for number in range(TABLES):
    rows = [[rng.randint(1, 9999) for _ in range(3)] for _ in range(FLAVOURS)]
    lines += [f"Pizza nº {number}", "até 1 / 2 / 2 sabores, pela média"]
    for at, row in enumerate(rows):
        entries = ["-" if at < 5 else reais(row[0]), reais(row[1]), reais(row[2])]
        lines.append(f"- Sabor nº {at} {' / '.join(entries)}")
    lines[-1] += " (sold out)"
    lines.append("")
    for size, most in enumerate([1, 2, 2]):
        options = [{"name": f"Sabor nº {at}", "cents": row[size]} for at, row in enumerate(rows)]
        options[-1]["sold_out"] = True
        sold = options[5:] if size == 0 else options
        typed.append((0, [{"min": 1, "max": most, "charge": "average", "free": 0, "options": sold}]))

# Paste, type one more dish key by key, answer its query with Ctrl-R, export and quit.
text = "\n".join(lines) + "\n"
run_editor(f"\x1b[200~{text}\x1b[201~Pão de queijo 6\x12\x05\x11")
typed.append((600, []))

with open("menu.txt", encoding="utf-8") as file:
    assert file.read() == text + "Pão de queijo R$ 6"
with open("menu.json", encoding="utf-8") as file:
    [section] = json.load(file)["sections"]

assert len(section["dishes"]) == len(typed)
for dish, (base, groups) in zip(section["dishes"], typed):
    assert dish["base_cents"] == base, dish
    assert [{k: v for k, v in g.items() if k != "name"} for g in dish["groups"]] == groups, dish
    assert dish["starting_cents"] == base + sum(min(every_price(g)) for g in groups), dish
    assert dish["highest_cents"] == base + sum(max(every_price(g)) for g in groups), dish
    assert len(dish["starting_order"]) == len(groups), dish
    assert dish["starting_cents"] == base + sum(
        price(group, [option for option in group["options"] if option["name"] in names])
        for group, names in zip(groups, dish["starting_order"])
    ), dish
