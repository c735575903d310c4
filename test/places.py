#!/usr/bin/env python3
"""Sends the two results to every combination of places, by option and by redirection. A run has to
deliver both of them and leave its inputs alone, or else be refused and write neither."""
import itertools
import os
import subprocess
import tempfile
from pathlib import Path

EXAMPLE = Path(__file__).resolve().parent.parent / "example"
TABLE, GAPS = ((EXAMPLE / name).read_text() for name in ["table.csv", "unpriced.csv"])
INPUTS = {name: (EXAMPLE / name).read_text() for name in ["catalog.csv", "rules.csv"]}
COMMAND = [os.environ["PROGRAM"], *INPUTS, "--from", "2027-01-01", "--to", "2027-12-31"]
FAULTS = {
    "none": lambda spoiled, other: None,
    "a mistake in it": lambda spoiled, other: spoiled.write_text("nonsense\n"),
    "a mistake in the other": lambda spoiled, other: other.write_text("nonsense\n"),
    "the other is missing": lambda spoiled, other: other.unlink(),
    "the other is a loop": lambda spoiled, other: (other.unlink(), other.symlink_to(other.name)),
}


def check(out, unpriced, stdout, stderr):
    before = {**INPUTS, "a": "", "b": "", "c": ""}
    for name, text in before.items():
        Path(name).write_text(text)

    options = (["--out", out] if out else []) + (["--unpriced", unpriced] if unpriced else [])
    with open(stdout, "a") as printed, open(stderr, "a") as errors:
        code = subprocess.run(COMMAND + options, stdout=printed, stderr=errors).returncode

    after = {name: Path(name).read_text() for name in before}
    case = (out, unpriced, stdout, stderr, code, after)
    table, gaps = (Path(name).resolve().name for name in [out or stdout, unpriced or stderr])
    assert all(after[name] == text for name, text in INPUTS.items()), case

    # The two streams may share a file, as they do after 2>&1.
    if {table, gaps, stderr} & set(INPUTS) or (table == gaps and options):
        assert code == 2 and not any(TABLE in text or GAPS in text for text in after.values()), case
    else:
        assert code == 1 and TABLE in after[table] and GAPS in after[gaps], case


def check_silence(spoiled, given_as, opened_as, fault, options):
    """Standard error goes to an input, so nothing is printed or saved, whatever else is wrong."""
    with tempfile.TemporaryDirectory(dir=".") as name:
        folder = Path(name)
        for file, text in INPUTS.items():
            (folder / file).write_text(text)
        (folder / "soft").symlink_to(spoiled)
        os.link(folder / spoiled, folder / "hard")
        [other] = set(INPUTS) - {spoiled}
        FAULTS[fault](folder / spoiled, folder / other)

        def contents():
            return {path: path.read_bytes() for path in folder.iterdir() if path.is_file()}

        before = contents()
        command = [given_as or word if word == spoiled else word for word in COMMAND] + options
        with open(folder / spoiled) as stdin, open(folder / (opened_as or spoiled), "a") as errors:
            streams = {"stdin": stdin, "stdout": subprocess.PIPE, "stderr": errors}
            run = subprocess.run(command, cwd=folder, **streams)
        assert (run.returncode, run.stdout, contents()) == (2, b"", before), (run, opened_as, fault)


def check_new(out, unpriced):
    """Neither file is there yet. They clash if they'd be one file, however they're spelled."""
    run = subprocess.run([*COMMAND, "--out", out, "--unpriced", unpriced], capture_output=True)
    table, gaps = Path(out).resolve(), Path(unpriced).resolve()
    if table == gaps:
        assert run.returncode == 2 and b"same file" in run.stderr and not table.exists(), run
    else:
        assert run.returncode == 1 and (table.read_text(), gaps.read_text()) == (TABLE, GAPS), run
        table.unlink()
        gaps.unlink()


def check_late_clash():
    """Two names become one file while the table is written, as on a disk that ignores case."""
    Path("rules.csv").write_text("action,amount,source\nset,1," + "too long for a pipe" * 100_000)
    os.mkfifo("pipe")
    options = ["--out", "pipe", "--unpriced", "late"]
    run = subprocess.Popen(COMMAND + options, stderr=subprocess.PIPE)
    with open("pipe") as table:
        os.link("pipe", "late")
        table.read()
        errors = run.communicate(timeout=30)[1]
    assert run.returncode == 3 and b"would replace the table" in errors, errors


def check_warning(stderr):
    """A warning never goes into a saved result, and a run that can't give it exits with 3."""
    Path("rules.csv").write_text(INPUTS["rules.csv"] + "cap,1,,,,,2072-01-01,,\n")
    with open(stderr, "w") as errors:
        run = subprocess.run([*COMMAND, "--out", "a", "--unpriced", "b"], stderr=errors)
    assert (Path("a").read_text(), Path("b").read_text()) == (TABLE, GAPS), stderr
    is_warned = "rules.csv:7: warning" in Path(stderr).read_text()
    assert (run.returncode, is_warned) == ((1, True) if stderr == "c" else (3, False)), stderr


def check_pipe(*options):
    """Nothing is replaced in a pipe or a terminal, so both results may go to one."""
    run = subprocess.run([*COMMAND, *options], stdout=subprocess.PIPE, stderr=subprocess.STDOUT)
    assert run.returncode == 1 and TABLE in run.stdout.decode() and GAPS in run.stdout.decode(), run


os.symlink("a", "link")
named = [None, "a", "b", "link", *INPUTS]
for places in itertools.product(named, named, ["a", "c", *INPUTS], ["a", "b", *INPUTS]):
    check(*places)

aliases = [None, "soft", "hard"]
outputs = [[], *(["--out", out, "--unpriced", "u"] for out in ["t", "u", "nowhere/t", "hard"])]
for case in itertools.product(INPUTS, [*aliases, "/dev/stdin"], aliases, FAULTS, outputs):
    check_silence(*case)

os.makedirs("sub/deep")
links = {"here": ".", "far": "sub/deep", "to_n": "n", "sub/to_link": "../to_n"}
for link, target in links.items():
    os.symlink(target, link)
folders = [".", "sub/..", os.getcwd(), f"../{Path.cwd().name}", "here", "sub", "sub/./", "far/.."]
new = ["n", "n2", "to_n", "sub/./to_link", *(f"{folder}/n" for folder in folders)]
for places in itertools.product(new, new):
    check_new(*places)

check_pipe()
check_pipe("--out", "/dev/stdout")
check_pipe("--unpriced", "/dev/stderr")
for stderr in ["a", "b", "c", "link"]:
    check_warning(stderr)
check_late_clash()
