// A model of splits and merges, written from the rules, and the tests that follow it.
import server/scenarios { run_command }
import ../main {
  Writer, address, approve, close_from, collect_outbox, deliver_file, desk_entries, in_office,
  letter_line, staff, work_once,
}
import ../office { Stage, Verdict }

with scenarios

table Saying | text: Str                                 | phrase: Str {
  mill       | "Save the old mill by the river."         | "old mill"
  rail       | "Fund passenger rail in the next budget." | "FUND"
  act        | "Act now."                                | "act, now"
  vote       | "Vote no."                                | "no"
  plea       | "My well is dry."                         | "well is"
}

data Draft { writer: Writer, is_rail: Bool, acts: Bool, votes: Bool, pleads: Bool }

// These pick among the campaigns, lines or letters that there are.
type Pick = Int where 0 <= it <= 5

type Regrouping =
  | write(Draft)
  | work
  | split(campaign: Pick, Saying)
  | merge(campaign: Pick, kept: Pick)
  | approve(campaign: Pick, through: Pick)
  | strike(campaign: Pick, line: Pick)
  | undo(campaign: Pick, line: Pick)
  | close(letter: Pick, Verdict)

type Regroupings = List<Regrouping> where it.size <= 14

data Member {
  writer: Int,
  says: List<Saying>,
  campaign: Int,
  lines: List<Saying> = [],  // what it says that isn't an addition
  is_held: Bool = false,
  is_answered: Bool = false,
  closed_as: Verdict? = none,
  // those that touched it since it was last closed, and aren't undone
  strikes: Set<Saying> = Set(),
}

fn Member.verdict(self) -> Verdict? {
  if @strikes.is_empty() { @closed_as } else { none }
}

fn Member.text(self) -> Text { @says.map(saying => saying.text).join(" ") }

data Group {
  lines: List<Saying>,
  struck: Set<Saying> = Set(),
  approved: Int = 0,
  served: Set<Int> = Set(),  // the writers who are owed no reply
}

// Says what the report, the desk and the replies are, through splits and merges. It knows a line by
// its wording, and has one reader, whose desk is never full.
type RegroupingModel {
  groups: Map<Int, Group>,
  last_number: Int = 2,
  members: List<Member> = [],
  inbox: List<Member> = [],
  moves: List<(Int, Saying?, Int)> = [],  // from where, on what if it's a split, and to where
}

fn RegroupingModel.number(self, pick: Pick) -> Int { @groups.keys().sorted()[pick % @groups.size] }

fn RegroupingModel.to_read(self, member: Member) -> List<Saying> {
  if member.verdict() is not none { return [] }
  member.says.filter(
    saying => not member.lines.has(saying) or @groups[member.campaign].struck.has(saying)
  )
}

fn RegroupingModel.stage(self, member: Member) -> Stage {
  group = @groups[member.campaign]
  if @to_read(member) != [] { return :needs_reader }
  if member.verdict() == :personal { return :handled }
  if group.served.has(member.writer) { return :form_replied }
  if member.lines.all(line => group.lines[..group.approved].has(line)) {
    :reply_due
  } else {
    :needs_approval
  }
}

fn RegroupingModel.desk(self) -> List<Int> {
  List
    .filled_by(@members.size, index => index)
    .filter(index => @members[index].is_held and @to_read(@members[index]) != [])
}

fn RegroupingModel.strike(edit self, campaign: Int, line: Saying) {
  if not @groups[campaign].struck.add(line) { return }
  for edit member in @members {
    if member.campaign == campaign and member.lines.has(line) {
      member.strikes.add(line)
      member.is_held = false
    }
  }
}

// Makes a split or a merge, and returns what the command prints.
fn RegroupingModel.move(edit self, from: Int, saying: Saying?, to: Int) -> Text {
  @moves.push((from, saying, to))
  var count = 0
  for edit member in @members {
    if member.campaign != from or (saying is some(said) and not member.says.has(said)) { continue }
    member.campaign = to
    if member.is_answered { @groups[to].served.add(member.writer) }
    count += 1
  }

  "letters moved to campaign {to}: {count}\n"
}

fn RegroupingModel.work(edit self) {
  for member in replace(edit @inbox, []) {
    var campaign = member.campaign
    for (from, saying, to) in @moves {
      if campaign == from and (saying is not some(said) or member.says.has(said)) { campaign = to }
    }

    @members.push(Member { ..member, campaign })
  }

  var sent = List<Int>()
  for index in 0..@members.size {
    var member = @members[index]
    for saying in member.says {
      group = @groups[member.campaign]
      if member.verdict() is none and group.lines.has(saying) and not member.lines.has(saying) {
        member.lines.push(saying)
        if group.struck.has(saying) { member.strikes.add(saying) }
      }
    }

    if @stage(member) is :needs_reader { member.is_held = true }
    if @stage(member) is :reply_due {
      expect not member.is_answered
      member.is_answered = true
      @groups[member.campaign].served.add(member.writer)
      sent.push(index + 1)
    }

    @members[index] = member
  }

  work_once("--reader ann --desk-size 99 --quorum 100")
  expect collect_outbox() == sent
}

fn RegroupingModel.act(edit self, step: Regrouping) {
  match step {
    :write(draft) => {
      var says: List<Saying> = [if draft.is_rail { :rail } else { :mill }]
      if draft.votes { says.push(:vote) }
      if draft.acts { says.push(:act) }
      if draft.pleads { says.push(:plea) }
      member = Member { writer: draft.writer, says, campaign: if draft.is_rail { 2 } else { 1 } }
      id = (@members.size + @inbox.size).zero_pad(3)
      deliver_file(id, letter_line(address(draft.writer), member.text(), id))
      @inbox.push(member)
    }
    :work => @work()
    :split(pick, saying) => {
      from = @number(pick)
      result = run_command("-o office split {from} --on '{saying.phrase}'")
      sides = Set.of(
        @members.filter(member => member.campaign == from).map(member => member.says.has(saying))
      )
      if sides.size < 2 {
        expect result.exit_code == 1
        return
      }

      @last_number += 1
      @groups[@last_number] = Group { lines: @groups[from].lines, struck: @groups[from].struck }
      expect result.stdout == @move(from, saying, @last_number)
    }
    :merge(pick, kept) => {
      (from, to) = (@number(pick), @number(kept))
      result = run_command("-o office merge {from} --into {to}")
      if from == to {
        expect result.exit_code == 1
        return
      }

      merged = copy @groups[from]
      for line in merged.lines { @groups[to].lines.push_unique(line) }
      for line in merged.struck.union(@groups[to].struck) {
        for campaign in [from, to] { @strike(campaign, line) }
      }

      @groups[to].served.add_all(merged.served)
      _ = @groups.swap_remove(from)
      expect result.stdout == @move(from, none, to)
    }
    :approve(pick, through) => {
      campaign = @number(pick)
      @groups[campaign].approved = min(through + 1, @groups[campaign].lines.size)
      approve(campaign, through: @groups[campaign].approved)
    }
    :strike(pick, line) => {
      campaign = @number(pick)
      at = line % @groups[campaign].lines.size
      _ = staff("strike {campaign} {at + 1}")
      @strike(campaign, @groups[campaign].lines[at])
    }
    :undo(pick, line) => {
      campaign = @number(pick)
      at = line % @groups[campaign].lines.size
      _ = staff("strike {campaign} {at + 1} --undo")
      saying = @groups[campaign].lines[at]
      @groups[campaign].struck.swap_remove(saying)
      for edit member in @members {
        if member.campaign == campaign { member.strikes.swap_remove(saying) }
      }
    }
    :close(pick, verdict) => {
      desk = @desk()
      if desk.is_empty() { return }
      index = desk[pick % desk.size]
      expect close_from(desk_entries("ann")[index + 1], "ann", verdict) == 0
      @members[index] = Member {
        ..@members[index],
        is_held: false,
        closed_as: verdict,
        strikes: Set(),
      }
    }
  }
}

fn RegroupingModel.expect_report_and_desk(self) {
  rows = @groups.keys().sorted().map(campaign => {
    members = @members.filter(member => member.campaign == campaign)
    totals: List<Int> = [campaign, Set.of(members.map(member => member.writer)).size, members.size]
    totals + Stage.all.map(stage => members.count(member => @stage(member) == stage))
  })

  expect staff("report").lines()[1..].map(row => row.words().filter_map(word => word.to_int()))
    == rows + [List.filled(6, 0)]

  var desk = List<Text>()
  for index in @desk() {
    member = @members[index]
    desk.push("letter {index + 1} from w{member.writer}@example.org, campaign {member.campaign}")
    for saying in @to_read(member) { desk.push("  + {saying.text}") }
  }

  expect staff("desk ann").lines().filter(line => not line.contains("--struck")).join("\n")
    == desk.join("\n")
}

// The mill's campaign has one more line, and the rail's has two. Some letters have had replies,
// some are closed, and some are on the desk.
fn busy_office() -> RegroupingModel {
  var model = RegroupingModel {
    groups: Map.of_pairs([
      (1, Group { lines: [:mill, :act] }),
      (2, Group { lines: [:rail, :vote, :act] }),
    ]),
  }

  for is_rail in [false, true] {
    for writer in 0..2 {
      model.act(:write(Draft { writer, is_rail, acts: true, votes: is_rail, pleads: false }))
    }

    work_once("--reader ann --quorum 2")
  }

  for number in 0..8 {
    model.act(:write(Draft {
      writer: number % 3,
      is_rail: number % 2 == 1,
      acts: number % 4 > 1,
      votes: number % 3 == 0,
      pleads: number > 3,
    }))
  }

  for step in [Regrouping.approve(0, 1), :work, :close(2, :form), :close(3, :personal)] {
    model.act(step)
  }

  model
}

test "through any splits and merges, the report, the desk and the replies agree with a model" (
  steps: Regroupings,
) {
  set_time_limit(120s)
  in_office(() => {
    var model = busy_office()
    for step in steps + [Regrouping.work] {
      model.act(step)
      model.expect_report_and_desk()
    }

    // Whatever was set aside comes back, and whatever is owed goes out.
    for pick in 0..min(model.groups.size, 6) {
      for line in 0..4 { model.act(:undo(pick, line)) }
      model.act(:approve(pick, 5))
    }

    model.act(:work)
    model.expect_report_and_desk()
    for index, member in model.members { expect staff("rebuild {index + 1}") == member.text() }
  })
}

test "splitting and merging back leaves the report and the desk as they were" {
  (campaign, saying) = (each(1, 2), each(Saying.act, :vote, :plea))
  in_office(() => {
    var model = busy_office()
    for step in [Regrouping.strike(0, 1), :work, :strike(1, 1)] { model.act(step) }
    views: List<Text> = ["report", "desk ann", "template {campaign}"]
    before = views.map(view => staff(view))
    _ = staff("split {campaign} --on '{saying.phrase}'")
    _ = staff("merge 3 --into {campaign}")
    expect views.map(view => staff(view)) == before
  })
}
