#!/usr/bin/env python3
"""Leaves the built program, $PROGRAM, with a menu that it can't save, and looks for the text.

The fakes don't close a real terminal, or enforce the limits in package.stet.
"""
import fcntl
import os
import pty
import select
import signal
import struct
import termios
from pathlib import Path

TYPED = "Pastel 9,00\nSuco 8,00"
menu = Path("menus/menu.txt")


def read_until(keyboard, text):
    screen = b""
    while text not in screen:
        assert select.select([keyboard], [], [], 30)[0], screen
        screen += os.read(keyboard, 4096)
    return screen


def start_and_type():
    """Returns the editor's process and its keyboard, once it says that the menu isn't saved."""
    menu.write_text("Suco 8,00")
    editor, keyboard = pty.fork()
    if editor == 0:
        fcntl.ioctl(0, termios.TIOCSWINSZ, struct.pack("4H", 24, 80, 0, 0))
        signal.signal(signal.SIGHUP, signal.SIG_DFL)
        os.execv(os.environ["PROGRAM"], ["menus", menu, "menus/menu.json"])
    read_until(keyboard, b"quit")
    menu.write_text("Cafe 5,00")
    os.write(keyboard, b"Pastel 9,00\r\x13")
    read_until(keyboard, b"overwrites")
    return editor, keyboard


def exit_code(editor):
    return os.waitstatus_to_exitcode(os.waitpid(editor, 0)[1])


menu.parent.mkdir()
editor, keyboard = start_and_type()
os.close(keyboard)
assert exit_code(editor) == -signal.SIGHUP
assert Path("unsaved-menu-1.txt").read_text() == TYPED

# A name is taken by whatever has it, and a link isn't followed.
Path("unsaved-menu-1.txt").write_text("Earlier")
Path("unsaved-menu-2.txt").mkdir()
Path("unsaved-menu-3.txt").symlink_to("elsewhere.txt")
editor, keyboard = start_and_type()
os.write(keyboard, b"\x11")
assert b"Pastel 9,00\r\nSuco 8,00" in read_until(keyboard, b"unsaved-menu-4.txt")
assert exit_code(editor) == 1
assert Path("unsaved-menu-4.txt").read_text() == TYPED
assert Path("unsaved-menu-1.txt").read_text() == "Earlier"
assert menu.read_text() == "Cafe 5,00"
assert sorted(os.listdir()) == ["menus"] + [f"unsaved-menu-{n}.txt" for n in range(1, 5)]
