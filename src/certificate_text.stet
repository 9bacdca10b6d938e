// Writes a certificate, and reads one back. README.md describes the format. Branches, conditions
// and scores are numbered from 1 here, and from 0 everywhere else.
import big { Integer }
import scan { Scanner }
import ./certificates {
  BranchProof, Certificate, Cycle, Descent, Equation, Lemma, PairProof, PairRanking, Pass, Ranking,
}
import ./linear { Linear, whole }
import ./loops { Branch, Loop }
import ./misleading
import ./syntax { expression_text, read_expression }
import ./tokens { eat_keyword, eat_token, expect_keyword, expect_token, next_byte, next_offset }

const closing_line = "other pairs never run"

pub fn condition_name(position: Int) -> Text { "c{position + 1}" }
pub fn score_name(position: Int) -> Text { "score{position + 1}" }
pub fn drop_name(position: Int) -> Text { "drop{position + 1}" }
pub fn pair_name(first: Int, second: Int) -> Text { "branch {first + 1} then {second + 1}" }

// The text has no final newline.
pub fn write(subject: Loop, certificate: Certificate) -> Text {
  paragraphs = match certificate {
    :stops(ranking) => ranking_paragraphs(subject, ranking)
    :stops_by_pairs(ranking) => pair_ranking_paragraphs(subject, ranking)
    :endless(cycle) => cycle_paragraphs(subject.variables, cycle)
  }

  paragraphs.filter(lines => not lines.is_empty()).map(lines => lines.join("\n")).join("\n\n")
}

type Paragraph = List<Text>

fn ranking_paragraphs(subject: Loop, ranking: Ranking) -> List<Paragraph> {
  var scores = Paragraph()
  for at, score in ranking.scores {
    scores.push("{score_name(at)} = {expression_text(score, subject.variables)}")
  }

  var paragraphs: List<Paragraph> = [["stops"], scores]
  for at, branch in subject.branches {
    paragraphs.push(
      proof_paragraph("branch {at + 1}", branch, subject.variables, ranking.proofs[at])
    )
  }

  paragraphs
}

fn pair_ranking_paragraphs(subject: Loop, ranking: PairRanking) -> List<Paragraph> {
  Loop { variables, branches } = subject
  var scores = Paragraph()
  for branch, own in ranking.scores {
    for at, score in own {
      scores.push("branch {branch + 1} has {score_name(at)} = {expression_text(score, variables)}")
    }
  }

  var paragraphs: List<Paragraph> = [["stops"], scores]
  for listed in ranking.proofs {
    PairProof { first, second, shown } = listed
    pair = branches[first].leading_to(branches[second])
    paragraphs.push(proof_paragraph(pair_name(first, second), pair, variables, shown))
  }

  if ranking.others_never_run { paragraphs.push([closing_line]) }
  paragraphs
}

fn proof_paragraph(title: Str, branch: Branch, variables: [Text], shown: BranchProof) -> Paragraph {
  outcome = match shown.argument {
    :never_runs(_) => "never runs"
    :lowers(descent) => "lowers {score_name(descent.drops.size - 1)}"
  }

  var lines: Paragraph = ["{title} {outcome}"]
  names = List.filled_by(branch.guard.size + shown.lemmas.size, at => condition_name(at))
  for at, condition in branch.guard {
    lines.push("  # {names[at]} = {expression_text(condition, variables)} >= 0")
  }

  for at, lemma in shown.lemmas {
    name = names[branch.guard.size + at]
    lines.push("  let {name} = {expression_text(lemma.condition, variables)}")
    lines.push(equation_line(name, lemma.equation, names))
  }

  match shown.argument {
    :never_runs(equation) => lines.push(equation_line("0", equation, names))
    :lowers(descent) => {
      for at, drop in descent.drops { lines.push(equation_line(drop_name(at), drop, names)) }
      lines.push(equation_line(score_name(descent.drops.size - 1), descent.bound, names))
    }
  }

  lines
}

fn equation_line(quantity: Str, equation: Equation, conditions: [Text]) -> Text {
  left = if quantity == "0" { "0" } else { syntax.multiple_text(equation.scale, quantity) }
  "  {left} = {expression_text(equation.sum, conditions)}"
}

fn cycle_paragraphs(variables: [Text], cycle: Cycle) -> List<Paragraph> {
  passes =
    cycle.passes.map(pass => "branch {pass.branch + 1} gives {values_text(variables, pass.values)}")
  [["endless"], ["start {values_text(variables, cycle.start)}"] + passes]
}

fn values_text(variables: [Text], values: [Integer]) -> Text {
  List.filled_by(variables.size, at => "{variables[at]} = {values[at]}").join(", ")
}

// The loop supplies the names that the certificate may use.
pub fn parse(subject: Loop, text: Str) -> Certificate {
  misleading.refuse_in_certificate(text)
  var input = tokens.scanner(text)
  certificate: Certificate = if eat_keyword(edit input, "stops") {
    if is_by_pairs(input) {
      :stops_by_pairs(read_pair_ranking(edit input, subject))
    } else {
      :stops(read_ranking(edit input, subject))
    }
  } else if eat_keyword(edit input, "endless") {
    :endless(read_cycle(edit input, subject))
  } else {
    fail input.error("expected `stops` or `endless`")
  }

  if next_byte(edit input) is not none { fail input.error("expected `branch`") }
  certificate
}

// The first line after `stops` decides the form, and the rest has to keep to it.
fn is_by_pairs(take ahead: Scanner) -> Bool {
  if not eat_keyword(edit ahead, "branch") { return eat_closing_line(edit ahead) }
  _ = tokens.read_number(edit ahead)
  eat_keyword(edit ahead, "has") or eat_keyword(edit ahead, "then")
}

fn read_ranking(edit input: Scanner, subject: Loop) -> Ranking {
  var scores = List<Linear>(), proofs = List<BranchProof>()
  while eat_keyword(edit input, score_name(scores.size)) {
    expect_token(edit input, "=")
    scores.push(read_expression(edit input, subject.variables))
  }

  while eat_keyword(edit input, "branch") {
    start = next_offset(edit input)
    position = read_branch_position(edit input, subject)
    if position != proofs.size {
      fail input.error_at(start, "the branches must be listed in order, once each")
    }

    condition_count = subject.branches[position].guard.size
    proofs.push(read_proof(edit input, condition_count, subject.variables, scores.size))
  }

  Ranking { scores, proofs }
}

// Pairs may be left out here, since it's for the checker to judge those.
fn read_pair_ranking(edit input: Scanner, subject: Loop) -> PairRanking {
  var scores = List.filled(subject.branches.size, List<Linear>()), proofs = List<PairProof>()
  var last_scored = 0
  while eat_keyword(edit input, "branch") {
    start = next_offset(edit input)
    first = read_branch_position(edit input, subject)
    if eat_keyword(edit input, "has") {
      if first < last_scored or not proofs.is_empty() {
        fail input.error_at(start, "the scores must come first, in the order of their branches")
      }

      expect_keyword(edit input, score_name(scores[first].size))
      expect_token(edit input, "=")
      scores[first].push(read_expression(edit input, subject.variables))
      last_scored = first
      continue
    }

    expect_keyword(edit input, "then")
    second = read_branch_position(edit input, subject)
    if proofs.last() is some(previous) and (first, second) <= (previous.first, previous.second) {
      fail input.error_at(start, "the pairs must be listed in order, once each")
    }

    condition_count = subject.branches[first].guard.size + subject.branches[second].guard.size
    shown = read_proof(edit input, condition_count, subject.variables, scores[first].size)
    proofs.push(PairProof { first, second, shown })
  }

  others_never_run = eat_closing_line(edit input)
  if others_never_run and next_byte(edit input) is not none {
    fail input.error("only comments may follow `{closing_line}`")
  }

  PairRanking { scores, proofs, others_never_run }
}

// Reads all of its words, or none.
fn eat_closing_line(edit input: Scanner) -> Bool {
  var ahead = input
  for word in closing_line.words() {
    if not eat_keyword(edit ahead, word) { return false }
  }

  input = ahead
  true
}

fn read_branch_position(edit input: Scanner, subject: Loop) -> Size {
  start = next_offset(edit input)
  number = tokens.read_number(edit input)
  if number.to_int() is some(small) and 1 <= small <= subject.branches.size { return small - 1 }
  fail input.error_at(start, "the loop has no branch {number}")
}

fn read_proof(
  edit input: Scanner,
  condition_count: Size,
  variables: [Text],
  score_count: Size,
) -> BranchProof {
  level = read_outcome(edit input, score_count)
  var names = List.filled_by(condition_count, at => condition_name(at)), lemmas = List<Lemma>()
  while eat_keyword(edit input, "let") {
    name = condition_name(names.size)
    expect_keyword(edit input, name)
    expect_token(edit input, "=")
    condition = read_expression(edit input, variables)
    lemmas.push(Lemma { condition, equation: read_equation(edit input, name, names) })
    names.push(name)
  }

  if level is some(lowered) {
    var drops = List<Equation>()
    for at in 0..=lowered { drops.push(read_equation(edit input, drop_name(at), names)) }
    bound = read_equation(edit input, score_name(lowered), names)
    return BranchProof { lemmas, argument: :lowers(Descent { drops, bound }) }
  }

  BranchProof { lemmas, argument: :never_runs(read_equation(edit input, "0", names)) }
}

// Returns the position of the score that's lowered, or none for a branch that never runs.
fn read_outcome(edit input: Scanner, score_count: Size) -> Size? {
  if eat_keyword(edit input, "lowers") {
    return tokens.read_known_name(edit input, List.filled_by(score_count, at => score_name(at)))
  }

  if eat_keyword(edit input, "never") and eat_keyword(edit input, "runs") { return none }
  fail input.error("expected `lowers` or `never runs`")
}

fn read_equation(edit input: Scanner, quantity: Str, conditions: [Text]) -> Equation {
  var scale = whole(1)
  if quantity != "0" and tokens.is_at_number(edit input) {
    scale = tokens.read_number(edit input)
    expect_token(edit input, "*")
  }

  expect_keyword(edit input, quantity)
  expect_token(edit input, "=")
  Equation { scale, sum: read_expression(edit input, conditions) }
}

fn read_cycle(edit input: Scanner, subject: Loop) -> Cycle {
  expect_keyword(edit input, "start")
  start = read_values(edit input, subject.variables)
  var passes = List<Pass>()
  while eat_keyword(edit input, "branch") {
    branch = read_branch_position(edit input, subject)
    expect_keyword(edit input, "gives")
    passes.push(Pass { branch, values: read_values(edit input, subject.variables) })
  }

  Cycle { start, passes }
}

fn read_values(edit input: Scanner, variables: [Text]) -> List<Integer> {
  var values = List<Integer>()
  for at, name in variables {
    if at > 0 { expect_token(edit input, ",") }
    expect_keyword(edit input, name)
    expect_token(edit input, "=")
    is_negative = eat_token(edit input, "-")
    size = tokens.read_number(edit input)
    values.push(if is_negative { size.neg() } else { size })
  }

  values
}
