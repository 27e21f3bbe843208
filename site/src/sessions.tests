// Plays generated sessions, and checks what the line under the hoop says after each move.
import json
import test_tabs { BrowserTab, becomes_true, css, wait }
import ./job { Job }
import ./logbook { Entry }
import ./order_book { orders }
import ./playing { bead_places, status, string_through, tally_rows, wire_count, wire_left }
import ./seeds { as_saved, open_strung }
import ./sieve { Finding, Sieve, judge_stack }
import ./strand { Refusal }
import ./wording

with test_tabs

// A session starts from one of these, so that a refusal and each kind of result are close at hand.
table Opening | order: Size | weaves: List<List<Int>> {
  sound       | 0           | [[1, 3, 5, 1, 4, 2]]
  leaky       | 0           | [[1, 3, 5, 1]]
  too_tight   | 4           | [[8, 7, 4, 9, 6, 5, 10, 3, 1]]
  sound_stack | 6           | [[4, 8, 5, 1, 4], [7, 8, 4, 9, 6, 4, 1, 6, 3, 2]]
  leaky_stack | 6           | [[4, 8, 5, 1, 4], [1, 4, 7, 1]]
}

test "each opening is what its name says" {
  findings = Opening.all.map(
    opening => findings_of(Job.restore(orders[opening.order], as_saved(opening.weaves)))
  )
  expect findings == [[:sound], [:leaks(1)], [:too_tight], [:sound, :sound], [:sound, :leaks(4)]]
}

type Key = Text where it is "ctrl+z" | "ctrl+shift+z" | "backspace" | "e" | "c" | "h"

// A move's number chooses among the notches that suit it.
type Move =
  | any_stretch(u8)
  | refused_stretch(u8)
  | tool(Key)
  | other_sieve
  | shake_or_skip
  | pause
  | watch_to_the_end

type Moves = List<Move> where it.size <= 12

test "every shake gives its result, and every refusal its reason" (
  opening: Opening,
  moves: Moves,
  wants_less_motion: Bool,
) {
  set_time_limit(120s)
  tab = open_at(opening, wants_less_motion)
  for move in moves { play(tab, move) }

  // Whatever state that has left the page in, one more shake has to give its result.
  if not is_shaking(tab) { play(tab, :shake_or_skip) }
  if is_shaking(tab) { play(tab, :shake_or_skip) }
}

// Few generated sessions have these three moves in a row.
test "a shake gives its result though a stretch was refused while it ran" {
  set_time_limit(120s)
  tab = open_at(each(Opening.sound, :leaky_stack), wants_less_motion: false)
  play(tab, :shake_or_skip)
  play(tab, :refused_stretch(0))
  play(tab, each(Move.shake_or_skip, :watch_to_the_end))
}

fn open_at(opening: Opening, wants_less_motion: Bool) -> BrowserTab {
  open_strung(orders[opening.order], opening.weaves, wants_less_motion: wants_less_motion)
}

fn play(tab: BrowserTab, move: Move) {
  (job, level) = (job_on(tab), level_in_hand(tab))
  (line, was_shaking) = (status(tab), is_shaking(tab))
  notches = List.filled_by(job.strands[level].hoop.angles.size, notch => Int(notch))
  match move {
    :any_stretch(choice) => stretch_to_one_of(tab, notches, choice)
    :refused_stretch(choice) => {
      refused = notches.filter(notch => refusal_of(job, level, notch) is not none)
      stretch_to_one_of(tab, refused, choice)
    }
    :tool(key) => tab.press(key)
    :other_sieve => if job.strands.size > 1 { tab.click(css("[role=tab][aria-selected=false]")) }
    :shake_or_skip => {
      tab.press("s")
      if is_shaking(tab) { expect_progress(tab, job, level) } else { expect_result(tab, job) }
    }
    :pause | :watch_to_the_end => {
      if move == :pause { wait(1s) } else { expect becomes_true(30s, () => not is_shaking(tab)) }
      if was_shaking and not is_shaking(tab) {
        expect_result(tab, job)
      } else {
        expect status(tab) == line
      }
    }
  }
}

fn stretch_to_one_of(tab: BrowserTab, notches: [Int], choice: u8) {
  if notches.is_empty() { return }
  notch = notches[choice % notches.size]
  refusal = refusal_of(job_on(tab), level_in_hand(tab), notch)
  before = (wire_left(tab), wire_count(tab), tally_rows(tab), bead_places(tab), is_shaking(tab))
  string_through(tab, [notch + 1])
  if refusal is some(reason) {
    expect status(tab) == wording.explain_refused_stretch(reason)
    expect (wire_left(tab), wire_count(tab), tally_rows(tab), bead_places(tab), is_shaking(tab))
      == before
  }
}

fn expect_progress(tab: BrowserTab, job: Job, level: Int) {
  lots = job.order.lots
  expect status(tab) == match job.strands[level].notches.size {
    0 => "Choose a notch on the rim to anchor the wire."
    1 => "Now choose another notch to stretch the wire to."
    else => wording.describe_finding(findings_of(job)[level], lots[level], lots[level + 1])
  }
}

fn expect_result(tab: BrowserTab, job: Job) {
  if findings_of(job).all(finding => finding == :sound) {
    expect status(tab) == "Order filled with {job.used_mm()} mm of wire."
  } else {
    expect tab.is_visible("The order isn't filled. A sieve is judged on all its holes.")
  }
}

// Pressing the wire's end or the notch before it asks for no new stretch.
fn refusal_of(job: Job, level: Int, notch: Int) -> Refusal? {
  strand = job.strands[level]
  if strand.loose_end() == notch or strand.previous_notch() == notch { return none }
  var trial = copy job
  trial.tie(level, notch) catch refusal { return refusal }
  none
}

fn findings_of(job: Job) -> List<Finding> {
  judge_stack(job.strands.map(strand => Sieve(strand.wires())), job.order.lots)
}

fn job_on(tab: BrowserTab) -> Job {
  id = tab.stored(:local, "last_opened") else panic("nothing is saved")
  order = orders.first_where(order => order.id == id) else panic("no such order")
  entry = json.decode<Entry>(tab.stored(:local, "logbook/{id}") else panic("nothing is saved"))
  Job.restore(order, entry.weaves)
}

fn level_in_hand(tab: BrowserTab) -> Int {
  if tab.texts(css("[aria-selected=true]")) == ["Lower sieve"] { 1 } else { 0 }
}

fn is_shaking(tab: BrowserTab) -> Bool { tab.is_visible("Skip") }
