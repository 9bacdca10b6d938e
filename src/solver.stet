// Runs the searches, and has the checker judge what they find, as the text that will be printed.
import ./budgets { PairBudget, Effort }
import ./certificate_text
import ./certificates { Certificate }
import ./cycles
import ./loops { Loop }
import ./pair_rankings { Setback }
import ./rankings
import ./verdicts { Report, supports }
import ./walks
import ./whole_scores { has_whole_corners }

// In so few variables, the plain search for scores is quick enough.
const few_variables = 8

type Finding = proposal(Certificate) | nothing(Doubt)

// The positions of the branches that are in doubt, the most passes up to which cycles were ruled
// out, and why the search by pairs gave no certificate.
type Doubt { branches: List<Int>, longest_cycle: Int, setback: Setback }

pub fn solve(subject: Loop, effort: Effort, is_short: Bool = false) -> Report {
  claim result.verdict == :unknown
    or supports(certificate_text.parse(subject, result.text), result.verdict, subject)

  // Given just the loop and the text, the checker comes to the same verdict.
  claim result.verdict == :unknown or verdicts.judge(subject, result.text).verdict == result.verdict

  match search(subject, effort) {
    :proposal(found) => {
      var certificate = found
      if is_short and edit certificate is :stops_by_pairs(ranking) { ranking.shorten() }
      certified(subject, certificate)
    }
    :nothing(doubt) => unknown(doubt)
  }
}

// Finds a certificate wherever the plain search for scores leads to one. Going by parts is quicker,
// but may choose other scores, so the plain search still has its turn where that could matter.
fn search(subject: Loop, effort: Effort) -> Finding {
  if subject.variables.size <= few_variables {
    return follow_up(subject, rankings.search_plainly(subject), effort)
  }

  by_parts = rankings.search_by_parts(subject)
  finding = follow_up(subject, by_parts, effort)
  :nothing(doubt) = finding else return finding
  if not doubt.may_depend_on_choice_of_scores(subject) { return finding }

  plain = rankings.search_plainly(subject)
  if doubt.may_be_cleared_by(plain, by_parts) { follow_up(subject, plain, effort) } else { finding }
}

// The choice can matter in two ways. A certificate by pairs pays for each shared score out of its
// budget, so others may make it cheap enough to write. And at a corner that isn't whole, one score
// may pass by rounding where another doesn't, and leave other branches open.
fn Doubt.may_depend_on_choice_of_scores(self, subject: Loop) -> Bool {
  @setback == :too_costly_to_write
    or subject.branches.any(branch => not has_whole_corners(subject.variables.size, branch.guard))
}

// Whether `other` could lead further than the outcome that was `tried`. The later searches go only
// by which branches are open. The scores themselves only affect the cost of writing.
fn Doubt.may_be_cleared_by(self, other: rankings.Outcome, tried: rankings.Outcome) -> Bool {
  if @setback == :too_costly_to_write { return other != tried }
  other.left_open() != tried.left_open()
}

// Tries cycles and then pairs on any branches that the shared scores left open.
fn follow_up(subject: Loop, scored: rankings.Outcome, effort: Effort) -> Finding {
  (open, shared) = match scored {
    :ranked(ranking) => return :proposal(:stops(ranking))
    :unranked(positions, scores) => (positions, scores)
  }

  longest_cycle = match cycles.search(subject, open, effort) {
    :found(cycle) => return :proposal(:endless(cycle))
    :none_found(passes) => passes
  }

  if walks.search(subject, open, effort) is some(cycle) { return :proposal(:endless(cycle)) }

  var budget = PairBudget(effort)
  match pair_rankings.search(subject, shared, open, edit budget) {
    :ranked(ranking) => :proposal(:stops_by_pairs(ranking))
    :unranked(branches, setback) => :nothing(Doubt { branches, longest_cycle, setback })
  }
}

fn certified(subject: Loop, certificate: Certificate) -> Report {
  claim supports(certificate_text.parse(subject, result.text), result.verdict, subject)

  text = certificate_text.write(subject, certificate)
  judgment = verdicts.judge(subject, text)
  if judgment.verdict == :rejected { panic("the solver's own certificate was {judgment.text}") }
  Report { verdict: judgment.verdict, text }
}

fn unknown(doubt: Doubt) -> Report {
  claim result.verdict == :unknown and result.text.starts_with("unknown")

  noun = if doubt.branches.size == 1 { "branch" } else { "branches" }
  numbers = doubt.branches.map(position => "{position + 1}").join(", ")
  extent = if doubt.longest_cycle == 0 {
    "but the search gave up even on cycles of 1 pass"
  } else {
    "in cycles of up to {doubt.longest_cycle.with_noun("pass", "passes")} or in sample runs"
  }

  advice = if doubt.setback.is_out_of_budget {
    "\nThe budget ran out in the search by pairs of branches. Try a larger --effort."
  } else {
    ""
  }

  text = """
    unknown

    No score was found for {noun} {numbers}.{advice}
    No repeating state was found, {extent}.
    This shows neither that the loop stops nor that it's endless.
    """
  Report { verdict: :unknown, text }
}
