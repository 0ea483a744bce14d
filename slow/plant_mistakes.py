#!/usr/bin/env python3
"""Plants mistakes in a clone of the last commit, one at a time, and sees that each is caught.

Each names the proof or the test that has to catch it, which must pass without the mistake.
Give a word to try only the mistakes whose titles have it.
"""
import subprocess
import sys
import tempfile
from pathlib import Path


def proof(*functions):
    return ("prove", *functions)


def test(file, word):
    return ("test", f"site/src/{file}", "--only", word)


# Each has a title, a file under site/src, the text to replace, its replacement and a check.
MISTAKES = [
    # The flow and the falls
    ("pumps lift more than was entered", "rules/design.stet",
     "shutoff: head }", "shutoff: min(head * 2, 10_000) }",
     proof("station_of")),
    ("a part needs no head", "rules/design.stet",
     "return Station { level, head }", "return Station { level }",
     proof("station_of")),
    ("a fall needn't cover its friction", "rules/hydraulics.stet",
     "else if lift > 0 {", "else if rise == 0 {",
     proof("profile")),
    ("the strongest pump sets the flow", "rules/hydraulics.stet",
     "filter_map(it => it).min()", "filter_map(it => it).max()",
     proof("profile")),
    ("friction is understated", "rules/hydraulics.stet",
     "(638 * @loss_factor", "(637 * @loss_factor",
     proof("friction")),
    ("switched off, a pump still lifts", "rules/design.stet",
     "if not part.is_on { return Station", "if not part.is_on and head == 0 { return Station",
     proof("station_of")),

    # Junctions and bypasses
    ("no pipes are laid", "rules/junctions.stet",
     "\n  pipes\n}", "\n  pipes.clear()\n  pipes\n}",
     proof("lay_pipes")),
    ("only one unit takes any flow", "rules/design.stet",
     "rated_flow: part.units * part.figures.flow.units", "rated_flow: part.figures.flow.units",
     proof("pipes")),
    ("the water ignores the bypasses", "rules/water.stet",
     "Step { effect, through, flow: load.flow }", "Step { effect, through, flow: through }",
     proof("water_follows_the_pipes")),
    ("a merge drops the bypassed water", "rules/treatment.stet",
     "after: blend(inside, before, @through, @flow)", "after: inside",
     proof("pass")),
    ("switched off, a stage still takes its flow", "rules/design.stet",
     "if not part.is_on { return Intake", "if not part.is_on and is_exchange { return Intake",
     proof("off_changes_nothing")),

    # What the fish and the parts do to the water
    ("a day's flow is ten times too much", "rules/water.stet",
     "const daily_liters = 2400", "const daily_liters = 24_000",
     proof("fish_count_in_full")),
    ("a screen takes out ammonia", "rules/water.stet",
     "(:screen, :solids) | (:biofilter, :ammonia) => cleaning",
     "(:screen, :solids | :ammonia) | (:biofilter, :ammonia) => cleaning",
     proof("wastes_stay_within_ratings")),
    ("a rating counts double", "rules/water.stet",
     "rating.units * 10_000", "rating.units * 20_000",
     proof("oxygen_stays_within_ratings")),
    ("a rating is spread over the whole flow", "rules/water.stet",
     "most: rated_change(part, through)", "most: rated_change(part, load.flow)",
     test("rules/plain_model.tests", "each part does")),
    ("bacteria don't breathe", "rules/water.stet",
     "change: -breathed }", "change: -breathed / 100 }",
     proof("bacteria_count_in_full", "filter_follows_ammonia")),
    ("bacteria breathe less than was entered", "rules/water.stet",
     "nitrified * biology.bacteria_oxygen.units", "nitrified * min(biology.bacteria_oxygen.units, 457)",
     test("rules/plain_model.tests", "each part does")),

    # Settling, the limits and the verdict
    ("oxygen never runs out", "rules/water.stet",
     "reading => reading.inside == 0", "reading => reading.inside == ceiling",
     proof("settled")),
    ("a bypass hides that oxygen ran out", "rules/water.stet",
     "reading => reading.inside == 0", "reading => reading.after == 0",
     proof("settled")),
    ("a waste at zero counts as running out", "rules/water.stet",
     "if substance == :oxygen and found.any", "if found.any",
     proof("settled")),
    ("switched off, a filter is held to its limit", "rules/limits.stet",
     "part.model.kind == :biofilter and part.is_on }", "part.model.kind == :biofilter }",
     proof("meets_limits")),
    ("the verdict is for one fish", "rules/capacity.stet",
     "Load { flow: profile.pumped_flow, feed: design.stock.feed_for(design.stock.fish) }",
     "Load { flow: profile.pumped_flow, feed: design.stock.feed_for(1) }",
     proof("load_on")),

    # Choosing levels
    ("even falls may give 94% of the flow", "rules/leveling.stet",
     "const least_percent = 95", "const least_percent = 94",
     proof("find_levels")),
    ("Set levels may cost fish", "rules/leveling.stet",
     "(capacity(found) else 0) < (capacity(design) else 0)",
     "(capacity(found) else 0) + 1 < (capacity(design) else 0)",
     proof("find_levels_no_worse")),
    ("a new pump's falls are rounded", "rules/leveling.stet",
     "match find_levels(design, least_flow: before.pumped_flow)", "match find_levels(design)",
     test("rules/leveling.tests", "never lowers the flow")),
    ("fitted levels don't hold the pumps back", "rules/fitting.stet",
     "if at == brake {", "if at == brake + count {",
     test("rules/leveling.tests", "pump")),
    ("fitted levels keep out of the ground", "rules/fitting.stet",
     "- rises[at], -max_height)", "- rises[at], 0)",
     proof("heights_for")),
    ("switched off, a pump is leveled as if it lifted", "rules/leveling.stet",
     "if design.parts[at].is_pumping()", "if design.parts[at].model.kind == :pump",
     test("rules/leveling.tests", "are leveled like")),
    ("switched off, a stage sets the levels again", "state/part_edits.stet",
     "change(it => switch_stage(edit it, at, is_on))",
     "change(it => { switch_stage(edit it, at, is_on); it = find_levels_no_worse(it) else it })",
     test("switches.tests", "even if others")),

    # What's blamed for the feed cap
    ("a suspect is blamed untried", "rules/bottleneck.stet",
     "profile.circulates() and limit.is_met(", "not profile.circulates() or true or limit.is_met(",
     test("rules/bottleneck.tests", "awkward farm")),
    ("no suspect is ever blamed", "rules/bottleneck.stet",
     "profile.circulates() and limit.is_met(", "profile.circulates() and false and limit.is_met(",
     test("rules/bottleneck.tests", "awkward farm")),
    ("the stronger pump is blamed", "rules/bottleneck.stet",
     "design.switched_on(:pump).min_by", "design.switched_on(:pump).max_by",
     test("rules/bottleneck.tests", "of two pumps")),
    ("switched off, a pump is called the weakest", "rules/bottleneck.stet",
     "design.switched_on(:pump).min_by", "design.positions_of(:pump).min_by",
     test("rules/bottleneck.tests", "isn't starved")),
    ("switched off, a filter is called starved", "rules/bottleneck.stet",
     "switched_on(:biofilter)", "positions_of(:biofilter)",
     test("rules/bottleneck.tests", "isn't starved")),

    # The growth plan
    ("a plan's gain is rounded down", "rules/growth.stet",
     "(milligrams * feed_rate.units).ceil_div(plan.conversion.units * 100)",
     "milligrams * feed_rate.units / (plan.conversion.units * 100)",
     proof("grow")),
    ("a plan uses a row at today's weight", "rules/growth.stet",
     "row => today.weight < row.from", "row => today.weight <= row.from",
     proof("rate_at")),
    ("a plan ignores the room in the tanks", "rules/restocking.stet",
     "min(room_at(design, stock.weight),", "min(room_at(design, design.stock.weight),",
     proof("agrees_with_typing")),
    ("a plan's largest batch leaves out harvest day", "rules/batch.stet",
     "design.plan.losses, capacities, 0, days.size)", "design.plan.losses, capacities, 0, days.size - 1)",
     proof("forecast")),
    ("a plan's last thinning stops short of harvest", "rules/batch.stet",
     "if day + interval < harvest {", "if day + interval <= harvest {",
     proof("thins_least")),
    ("a plan counts lost fish as thinned too", "rules/batch.stet",
     "thinned: alive - kept", "thinned: fish - kept",
     proof("follow")),
    ("a plan counts harvest day's feed", "rules/batch.stet",
     "@days[..@harvest_day()].sum", "@days.sum",
     test("rules/batch.tests", "outgrow the hall")),
    ("a chart is shaded at its bound", "report/growth_chart.stet",
     "amount > most", "amount >= most",
     test("growth.tests", "over its own bound")),

    # The figures that are shown
    ("filter oxygen is read after the bypass", "rules/standing.stet",
     "readings, at).outlet)", "readings, at).leaving)",
     test("report.tests", "filter oxygen is the lowest")),
    ("filter oxygen is read at the best filter", "rules/standing.stet",
     "watched.min_by", "watched.max_by",
     test("report.tests", "filter oxygen is the lowest")),
    ("Water gives extra places for the tanks alone", "rules/standing.stet",
     "reading.after == reading.inside", "at == 0",
     test("rounding.tests", "reads the same")),
    ("the levels table gives the wrong friction", "report/flows.stet",
     "friction(answers.profile.pumped_flow)", "friction(answers.profile.pumped_flow / 2)",
     test("report.tests", "the levels table")),
    ("a pipe that backs up is told the wrong fall", "views/wording.stet",
     "backs up. It needs {meters(short)}", "backs up. It needs {meters(short + 1)}",
     test("report.tests", "the levels table")),

    # Entries
    ("a field writes to the wrong limit", "views/forms.stet",
     "it.limits.solids = value", "it.limits.nitrate = value",
     test("fields.tests", "each label is on")),
    ("a refused entry leaves without a word", "views/field.stet",
     'on_exit(() => hand_over_refusal("still"))', "on_exit(() => @refused = none)",
     test("refusals.tests", "a refused limit")),

    # Dragging in the picture
    ("the scale moves during a drag", "drawing/side_view.stet",
     "Scale.fitting(state.at_rest.parts)", "Scale.fitting(state.current.parts)",
     test("drawing.tests", "the scale holds still")),
    ("a window of 900 pixels can't move a part", "drawing/zooming.stet",
     "viewport.width < narrowest_desk", "viewport.width <= narrowest_desk",
     test("drawing.tests", "from 900 pixels")),

    # Undo and Replace
    ("Replace makes no promise", "state.stet",
     "it.replace(design)", "it.change(design)",
     test("history.tests", "Redo restores that change")),
    ("another tab's change forgets a replaced loop", "rules/history.stet",
     "if @replaced.is_empty() { self", "if @replaced.size <= 1 { self",
     proof("site/src/rules/history.stet")),
]


def stet(folder, *arguments):
    return subprocess.run(["stet", *arguments], cwd=folder, capture_output=True, text=True)


def outcome(clone, file, right, wrong, check):
    path = clone / "site/src" / file
    source = path.read_text()
    if source.count(right) != 1:
        return "can't be planted, since the code has changed"
    if stet(clone, *check).returncode != 0:
        return "its check fails without it"

    path.write_text(source.replace(right, wrong))
    try:
        compiled = stet(clone, "check")
        if compiled.returncode != 0:
            return f"doesn't compile\n{compiled.stdout}{compiled.stderr}"
        return "caught" if stet(clone, *check).returncode != 0 else "MISSED"
    finally:
        path.write_text(source)


def main():
    word = sys.argv[1] if len(sys.argv) > 1 else ""
    all_caught = True
    with tempfile.TemporaryDirectory() as folder:
        subprocess.run(["git", "clone", "-q", Path(__file__).resolve().parent.parent, folder], check=True)
        for title, *mistake in MISTAKES:
            if word in title:
                result = outcome(Path(folder), *mistake)
                print(f"{title}: {result}", flush=True)
                all_caught &= result == "caught"

    return 0 if all_caught else 1


sys.exit(main())
