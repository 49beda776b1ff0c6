#!/usr/bin/env python3
# Kills the built example in its second step, and has new processes carry the order on from disk.

import pathlib
import subprocess
import tempfile

with tempfile.TemporaryDirectory() as scratch:
    program = pathlib.Path(scratch, "on_disk")
    folder = pathlib.Path(scratch, "data")
    folder.mkdir()
    subprocess.run(["stet", "build", "demo/on_disk.stet", "--dev", "-o", program], check=True)

    def expect(arguments, code, lines):
        ran = subprocess.run([program, folder, *arguments], stdout=subprocess.PIPE, text=True, timeout=30)
        assert (ran.returncode, ran.stdout.splitlines()) == (code, lines), ran

    with subprocess.Popen([program, folder], stdout=subprocess.PIPE, text=True) as first:
        begun = [first.stdout.readline(), first.stdout.readline()]
        first.kill()
    assert begun == ["  HWTC1A2B3C4D: vlan\n", "  HWTC1A2B3C4D: profile\n"], begun

    found = "found HWTC1A2B3C4D restarted: vlan done, profile interrupted, billing canceled"
    expect([], 0, [found, "refused: the step profile has already run since this unit registered"])
    completed = "HWTC1A2B3C4D completed: vlan done, profile done, billing done"
    expect(["took-effect"], 0, [found, "  HWTC1A2B3C4D: billing", completed])
    expect([], 0, ["refused: this serial has no order that stopped partway"])

    orders = folder / "orders"
    whole = orders.read_bytes()
    for damaged in [b"", whole[:-1], whole.replace(b"billing", b"bulling")]:
        orders.write_bytes(damaged)
        expect([], 1, [])
        assert orders.read_bytes() == damaged
