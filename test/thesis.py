#!/usr/bin/env python3
# Edits and exports a thesis of 100,000 words, 3,000 notes and 500 sources with the built program.
import fcntl, glob, json, os, pty, re, select, struct, subprocess, termios, time

program = os.environ["PROGRAM"]
sources = [{"authors": f"Ann Author{n}", "title": f"Work {n}: A Study"} for n in range(500)]


def note(n):
    return {"note": [{"text": f"Note-{n} "}, {"cite": {"source": n // 2 % 500, "pages": str(n)}}]}


sentence = {"text": "The crowd set its own price for bread and sold it there. " * 3}
paragraphs = [[piece for n in range(p * 3, p * 3 + 3) for piece in (sentence, note(n))] for p in range(1000)]
with open("thesis.essay", "w") as file:
    json.dump({"paragraphs": paragraphs, "sources": sources}, file)
opened = open("thesis.essay", "rb").read()
os.chmod("thesis.essay", 0o600)

terminal, far_end = pty.openpty()
fcntl.ioctl(terminal, termios.TIOCSWINSZ, struct.pack("HHHH", 40, 100, 0, 0))
child = subprocess.Popen([program, "thesis.essay"], stdin=far_end, stdout=far_end, stderr=far_end,
                         env={**os.environ, "TERM": "xterm"}, start_new_session=True)


def press(what, keys, expected):
    start, output = time.monotonic(), b""
    os.write(terminal, keys.encode())
    while expected.encode() not in output:
        assert select.select([terminal], [], [], 60)[0], f"{what}: it didn't show {expected}"
        output += os.read(terminal, 1 << 16)
    print(f"{what}: {time.monotonic() - start:.3f} s")


try:
    press("open", "", "3,000 notes")
    press("move the first paragraph to the end", "\x0b\x1b[1;5F\x16", "2998.")
    press("type 100 keys and add a note", " abcd" * 20 + "\x0e", "Note 3001 of 3001")
    press("make it all quotations", "\r\x01\x0c", "quotation")
    press("make it all italic", "\x14\x1b[1;5H\x1b[C", "italics")
    press("go back to the last note", "\x1b[1;5F\t", "of 3001")
    press("list the sources", "\x12", "Sources")
    press("cite one", "author499\r7\r", "Author499")
    press("export", "\x05", "Exported")
    os.write(terminal, b"\x11")
    os.close(far_end)
    try:
        while os.read(terminal, 1 << 16):
            pass
    except OSError:
        pass  # Linux reports a closed terminal this way.
    assert child.wait(60) == 0
finally:
    child.kill()

exported = open("thesis.essay.txt", encoding="utf-8").read()
body, notes, bibliography = re.split(r"\n(?:Notes|Bibliography)\n\n", exported)
notes = notes.splitlines()
assert re.findall(r"\[(\d+)\]", body) == [line.split(".")[0] for line in notes] == [str(n) for n in range(1, 3002)]
assert notes[0] == "1. Note-3 Ann Author1, Work 1: A Study, 3."
assert notes[-4:] == ["2998. Note-0 Author0, Work 0, 0.", "2999. Note-1 ibid., 1.",
                      "3000. Note-2 Author1, Work 1, 2.", "3001. Author499, Work 499, 7."]
assert len(bibliography.splitlines()) == 500
assert body.count("    The crowd") == 1000
rich = open("thesis.essay.rtf").read()
assert rich.count(r"{\i The crowd") == 3000

# What was saved exports the same.
os.remove("thesis.essay.txt")
subprocess.run([program, "thesis.essay", "--export"], check=True)
assert open("thesis.essay.txt", encoding="utf-8").read() == exported
assert open("thesis.essay.rtf").read() == rich

# The thesis was kept as it was opened, and a corrected export is kept too. All of it is private.
with open("thesis.essay.txt", "a") as file:
    file.write("Corrected")
subprocess.run([program, "thesis.essay", "--export"], check=True)
kept = sorted(glob.glob("thesis.essay.kept/*"))
assert kept == ["thesis.essay.kept/1-thesis.essay", "thesis.essay.kept/2-thesis.essay.txt"]
assert [open(path, "rb").read() for path in kept] == [opened, (exported + "Corrected").encode()]
assert all(os.stat(path).st_mode & 0o077 == 0 for path in kept + glob.glob("thesis.essay*"))

# With every other note emptied, the rest are numbered from 1, each at its own marker.
for paragraph in paragraphs:
    for piece in paragraph:
        if "note" in piece and int(piece["note"][1]["cite"]["pages"]) % 2 == 0:
            piece["note"] = [{"text": " "}]
with open("owing.essay", "w") as file:
    json.dump({"paragraphs": paragraphs, "sources": sources}, file)
ended = subprocess.run([program, "owing.essay", "--export"], check=True, capture_output=True, text=True)
assert (ended.stdout, ended.stderr) == ("", "Left out 1,500 empty notes.\n")
body, notes, _ = re.split(r"\n(?:Notes|Bibliography)\n\n", open("owing.essay.txt", encoding="utf-8").read())
assert body.replace("\n", "") == "".join(sentence["text"] * 2 + f"[{n + 1}]" for n in range(1500))
assert [line.split()[:2] for line in notes.splitlines()] == [[f"{n + 1}.", f"Note-{2 * n + 1}"] for n in range(1500)]
assert open("owing.essay.rtf").read().count(r"\footnote") == 1500
