#!/usr/bin/env python3
"""Command sets that wait and stream, on real pseudo-terminals."""
import termios
import time

from harness import Port, held_up, run_tests, serving, tell, transcript, wait_until

# The balance `sics` is under a cup, which the pump `filler` fills at 5 g a second.
INSTRUMENTS = """
protocol sics for balance
  on "S" await stable for 5s else "S I" reply "S S {weight:g:3:10} g"
  on "SI" reply "S {stable:S:D} {weight:g:3:10} g"
  on "T" await stable do tare reply "T S {weight:g:3:10} g"
  on "TQ" await stable for 300ms else "T I" do tare reply "T S"
  on "SIR" stream "S {stable:S:D} {weight:g:3:10} g" every 100ms
  on "@" do cancel reply "I4 A"
end
protocol chatty for balance
  stream "{weight:g:3:+09}" every 10ms
  on "ID" reply "FX-1"
end
protocol syringe for pump
  on "D {dose:mL}" do dispense await idle reply "DONE"
  on "W" await idle reply "IDLE"
  on "@" do cancel reply "CANCELED"
  on "X" do stop reply "STOPPED"
  on "?" reply "{running:I:S} {dose:mL:1}"
  refused "BUSY"
end
vessel cup 100mL tare 50g
tube first from stock to cup
tube second from stock to cup
pump filler on first max 300mL/min
pump syringe on second max 300mL/min speaks syringe
balance sics under cup speaks sics noise 0mg
"""


def test_a_balance_answers_and_tares_once_it_is_stable():
    with serving(INSTRUMENTS):
        pump, scale = Port("filler"), Port("sics")
        assert scale.ask("S") == "S S     50.000 g"
        assert pump.ask("DOSE 2") == "OK"
        assert scale.ask("S") == "S S     52.000 g"
        assert pump.ask("DOSE 1") == "OK"
        assert scale.ask("T") == "T S      0.000 g"
        time.sleep(0.3)
        assert scale.ask("SI") == "S S      0.000 g"


def test_a_wait_that_times_out_does_nothing_more():
    with serving(INSTRUMENTS):
        pump, scale = Port("filler"), Port("sics")
        assert pump.ask("DOSE 4") == "OK"
        began = time.monotonic()
        assert scale.ask("TQ") == "T I" and time.monotonic() - began >= 0.3
        assert scale.ask("S") == "S S     54.000 g"
        assert scale.is_silent(0.3)


def test_a_pump_has_sixteen_waits_and_a_stop_ends_them():
    with serving(INSTRUMENTS):
        pump = Port("syringe")
        began = time.monotonic()
        assert pump.ask("D 1") == "DONE" and time.monotonic() - began >= 0.2
        for command in ["D 50"] + ["W"] * 15:
            pump.say(command)
        assert [pump.ask(command) for command in ["D 0.1", "?", "X"]] == ["BUSY", "I 50.0", "STOPPED"]
        assert [pump.line() for _ in range(16)] == ["DONE"] + ["IDLE"] * 15
        pump.say("D 5")
        assert [pump.ask(command) for command in ["@", "?"]] == ["CANCELED", "I 5.0"]
        assert pump.is_silent(1.3) and pump.ask("?") == "S 5.0"


def test_a_wait_that_ends_in_a_hangup_tares_and_uses_up_no_fault():
    with serving(INSTRUMENTS):
        pump, scale = Port("filler"), Port("sics")
        assert pump.ask("DOSE 2") == "OK"
        scale.say("T")
        assert scale.ask("SI").startswith("S D ")
        tell("hangup sics and drop sics")
        wait_until(lambda: "in the hangup" in transcript())
        tell("reconnect sics")
        scale = Port("sics")
        scale.say("@")
        assert scale.is_silent(0.3) and scale.ask("SI") == "S S      0.000 g"


def test_a_stream_outlasts_a_hangup_and_ends_when_it_is_canceled():
    with serving(INSTRUMENTS):
        scale, reading = Port("sics"), "S S     50.000 g"
        tell("garble sics")
        began = time.monotonic()
        assert scale.ask("SIR") != reading
        assert [scale.line() for _ in range(10)] == [reading] * 10
        assert 1.0 <= time.monotonic() - began < 2.5
        tell("hangup sics for 300ms")
        wait_until(lambda: transcript().count("sics       is on") == 2)
        scale = Port("sics")
        assert [scale.line() for _ in range(2)] == [reading] * 2
        scale.say("@")
        while (line := scale.line()) != "I4 A":
            assert line == reading
        assert scale.is_silent(0.4)


def test_a_stream_on_a_slow_line_builds_no_backlog():
    with serving(INSTRUMENTS + "balance slow under beaker speaks chatty baud 300 settle 0ms noise 0mg\n"
                               "at 1s spill beaker 10mL"):
        scale = Port("slow")
        assert scale.line() == "+0050.000"
        time.sleep(2)
        termios.tcflush(scale.fd, termios.TCIFLUSH)
        scale.line()
        assert scale.line() == "+0040.000"
        scale.say("ID")
        lines = [scale.line() for _ in range(4)]
        assert sorted(lines) == ["+0040.000"] * 3 + ["FX-1"] and lines[3] != "FX-1", lines


def test_hundreds_of_streams_come_back_whole_on_their_new_terminals():
    names = [f"spare{n}" for n in range(200)]
    with serving(INSTRUMENTS + "".join(f"balance {name} under cup speaks chatty noise 0g\n" for name in names)):
        for verbs in [["hangup"], ["reconnect"], ["hangup", "reconnect"]]:
            tell(" and ".join(f"{verb} {name}" for name in names for verb in verbs))
            for name in names if "reconnect" in verbs else []:
                port = Port(name)
                assert port.line() == "+0050.000"
                port.close()


def test_a_reply_that_is_sent_before_its_new_terminal_is_open_reaches_it():
    for volume, struck in [("0.1mL", "hangup"), ("5mL", "(waiting)")]:
        cues = f"when dye in cup >= {volume} then hangup syringe\nwhen dye in cup >= 5mL then reconnect syringe"
        with serving(INSTRUMENTS + cues) as bench:
            Port("syringe").say("D 5")
            wait_until(lambda: struck in transcript())

            # The bench catches up in leaps, with no turn for the ports during one.
            with held_up(bench):
                time.sleep(1.2)
            wait_until(lambda: '-> "DONE"' in transcript())
            assert Port("syringe").line() == "DONE"


run_tests(globals())
