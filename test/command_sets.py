#!/usr/bin/env python3
"""Command sets that wait and stream, on real pseudo-terminals."""
import time

from harness import Port, held_up, run_tests, serving, transcript, wait_until

# The balance `sics` is under a cup, which the pump `filler` fills at 5 g a second.
INSTRUMENTS = """
protocol sics for balance
  on "S" await stable for 5s else "S I" reply "S S {weight:g:3:10} g"
  on "SI" reply "S {stable:S:D} {weight:g:3:10} g"
  on "T" await stable do tare reply "T S {weight:g:3:10} g"
  on "TQ" await stable for 300ms else "T I" do tare reply "T S"
end
protocol syringe for pump
  on "D {dose:mL}" do dispense await idle reply "DONE"
  on "W" await idle reply "IDLE"
  on "X" do stop reply "STOPPED"
  on "?" reply "{running:I:S} {dose:mL:1}"
  refused "BUSY"
end
vessel cup 100mL tare 50g
tube first from stock to cup
tube second from stock to cup
pump filler on first max 300mL/min
pump syringe on second max 300mL/min speaks syringe
balance sics under cup speaks sics noise 0mg
"""


def test_a_balance_answers_and_tares_once_it_is_stable():
    with serving(INSTRUMENTS):
        pump, scale = Port("filler"), Port("sics")
        assert scale.ask("S") == "S S     50.000 g"
        assert pump.ask("DOSE 2") == "OK"
        assert scale.ask("S") == "S S     52.000 g"
        assert pump.ask("DOSE 1") == "OK"
        assert scale.ask("T") == "T S      0.000 g"
        time.sleep(0.3)
        assert scale.ask("SI") == "S S      0.000 g"


def test_a_wait_that_times_out_does_nothing_more():
    with serving(INSTRUMENTS):
        pump, scale = Port("filler"), Port("sics")
        assert pump.ask("DOSE 4") == "OK"
        began = time.monotonic()
        assert scale.ask("TQ") == "T I" and time.monotonic() - began >= 0.3
        assert scale.ask("S") == "S S     54.000 g"
        assert scale.is_silent(0.3)


def test_a_pump_has_sixteen_waits_and_a_stop_ends_them():
    with serving(INSTRUMENTS):
        pump = Port("syringe")
        began = time.monotonic()
        assert pump.ask("D 1") == "DONE" and time.monotonic() - began >= 0.2
        for command in ["D 50"] + ["W"] * 15:
            pump.say(command)
        assert [pump.ask(command) for command in ["D 0.1", "?", "X"]] == ["BUSY", "I 50.0", "STOPPED"]
        assert [pump.line() for _ in range(16)] == ["DONE"] + ["IDLE"] * 15


def test_a_reply_that_is_sent_before_its_new_terminal_is_open_reaches_it():
    for volume, struck in [("0.1mL", "hangup"), ("5mL", "(waiting)")]:
        cues = f"when dye in cup >= {volume} then hangup syringe\nwhen dye in cup >= 5mL then reconnect syringe"
        with serving(INSTRUMENTS + cues) as bench:
            Port("syringe").say("D 5")
            wait_until(lambda: struck in transcript())

            # The bench catches up in leaps, with no turn for the ports during one.
            with held_up(bench):
                time.sleep(1.2)
            wait_until(lambda: '-> "DONE"' in transcript())
            assert Port("syringe").line() == "DONE"


run_tests(globals())
