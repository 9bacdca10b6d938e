// Runs the searches, and has the checker judge what they find, as the text that will be printed.
import ./budgets { Budget, Effort }
import ./certificate_text
import ./certificates { Certificate }
import ./cycles
import ./loops { Loop }
import ./pair_rankings
import ./rankings
import ./verdicts { Report, supports }
import ./walks
import ./whole_scores { has_whole_corners }

// In so few variables, the plain search for scores is quick enough.
const few_variables = 8

type Finding = proposal(Certificate) | nothing(Doubt)

// `has_scores` says that the search by pairs succeeded, but couldn't afford its certificate.
type Doubt {
  branches: List<Int>,
  longest_cycle: Int,
  is_out_of_budget: Bool = false,
  has_scores: Bool = false,
}

pub fn solve(subject: Loop, effort: Effort, is_short: Bool = false) -> Report {
  claim result.verdict == :unknown
    or supports(certificate_text.parse(subject, result.text), result.verdict, subject)

  // Given just the loop and the text, the checker comes to the same verdict.
  claim result.verdict == :unknown or verdicts.judge(subject, result.text).verdict == result.verdict

  match search(subject, effort) {
    :proposal(found) => {
      var certificate = found
      if is_short and edit certificate is :stops_by_pairs(ranking) { ranking.shorten() }
      certified(subject, certificate)
    }
    :nothing(doubt) => unknown(doubt.branches, doubt.longest_cycle, doubt.is_out_of_budget)
  }
}

// Finds a certificate wherever the plain search for scores leads to one. Going by parts is quicker,
// but may choose other scores, which can matter in two ways. At a corner that isn't whole, one
// score may pass by rounding where another doesn't, and leave other branches open. And a
// certificate by pairs has to pay for each shared score out of its budget.
fn search(subject: Loop, effort: Effort) -> Finding {
  width = subject.variables.size
  if width <= few_variables {
    return follow_up(subject, rankings.search_plainly(subject), effort)
  }

  by_parts = rankings.search_by_parts(subject)
  finding = follow_up(subject, by_parts, effort)
  :nothing(doubt) = finding else return finding
  if doubt.has_scores
      or subject.branches.any(branch => not has_whole_corners(width, branch.guard)) {
    plain = rankings.search_plainly(subject)
    if plain.left_open() != by_parts.left_open() or (doubt.has_scores and plain != by_parts) {
      return follow_up(subject, plain, effort)
    }
  }

  finding
}

// Tries cycles and then pairs on any branches that the shared scores left open.
fn follow_up(subject: Loop, scored: rankings.Outcome, effort: Effort) -> Finding {
  (open, shared) = match scored {
    :ranked(ranking) => return :proposal(:stops(ranking))
    :unranked(positions, scores) => (positions, scores)
  }

  longest_cycle = match cycles.search(subject, open, effort) {
    :found(cycle) => return :proposal(:endless(cycle))
    :none_found(passes) => passes
  }

  if walks.search(subject, open, effort) is some(cycle) { return :proposal(:endless(cycle)) }

  var budget = Budget.for_pairs(effort)
  match pair_rankings.search(subject, shared, open, edit budget) {
    :ranked(ranking) => :proposal(:stops_by_pairs(ranking))
    :unranked(branches) => :nothing(Doubt { branches, longest_cycle })
    :out_of_budget(branches, has_scores) =>
      :nothing(Doubt { branches, longest_cycle, is_out_of_budget: true, has_scores })
  }
}

fn certified(subject: Loop, certificate: Certificate) -> Report {
  claim supports(certificate_text.parse(subject, result.text), result.verdict, subject)

  text = certificate_text.write(subject, certificate)
  judgment = verdicts.judge(subject, text)
  if judgment.verdict == :rejected { panic("the solver's own certificate was {judgment.text}") }
  Report { verdict: judgment.verdict, text }
}

fn unknown(open: [Int], longest_cycle: Int, is_out_of_budget: Bool) -> Report {
  claim result.verdict == :unknown and result.text.starts_with("unknown")

  branches = if open.size == 1 { "branch" } else { "branches" }
  extent = if longest_cycle == 0 {
    "but the search gave up even on cycles of 1 pass"
  } else {
    "in cycles of up to {longest_cycle.with_noun("pass", "passes")} or in sample runs"
  }

  advice = if is_out_of_budget {
    "\nThe budget ran out in the search by pairs of branches. Try a larger --effort."
  } else {
    ""
  }

  text = """
    unknown

    No score was found for {branches} {open.map(position => "{position + 1}").join(", ")}.{advice}
    No repeating state was found, {extent}.
    This shows neither that the loop stops nor that it's endless.
    """
  Report { verdict: :unknown, text }
}
