# Runs the built program, $PROGRAM, and reads what it prints. It does no arithmetic, so each script
# checks the numbers with its own.
import contextlib
import json
import os
import re
import subprocess


def command(*options):
    return [os.environ["PROGRAM"], *options]


# Gives the link on standard input. Any settings are those of subprocess.run.
def run(link, *options, exit_codes=(0,), **settings):
    settings = {"stdout": subprocess.PIPE, "stderr": subprocess.PIPE, **settings}
    result = subprocess.run(command(*options), input=json.dumps(link), text=True, **settings)
    assert result.returncode in exit_codes, (result.returncode, result.stderr)
    return result


@contextlib.contextmanager
def pipe_with_no_reader():
    reader, writer = os.pipe()
    os.close(reader)
    with open(writer, "w") as pipe:
        yield pipe


# The summary's lines, and each table's rows by its title. In `decode`, a hold is None.
class Report:
    def __init__(self, text):
        self.summary, *tables = [part.splitlines() for part in text.split("\n\n")]
        self.titles = [table[0] for table in tables]
        self.rows = {table[0]: [row.split() for row in table[2:]] for table in tables}
        self.encode = [int(row[2], 2) for row in self.rows["Encode"]]
        self.decode = [None if row[1] == "hold" else int(row[1]) for row in self.rows["Decode"]]


# The constants and the arrays, by name. Each array has to fit its declared size and type.
class Header:
    def __init__(self, text):
        self.defines = {name: int(value) for name, value in re.findall(r"#define (\w+) (\d+)", text)}
        self.arrays = {}
        found = re.findall(r"uint(\d+)_t (\w+)\[(\d+)\] = \{(.*?),\s*\}", text, re.DOTALL)
        for width, name, size, listed in found:
            entries = json.loads(f"[{listed}]")
            assert len(entries) == int(size) and max(entries) < 2 ** int(width), name
            self.arrays[name] = entries
