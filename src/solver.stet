// Runs the searches, and has the checker judge what they find, as the text that will be printed.
import ./budgets { Budget, Effort }
import ./certificate_text
import ./certificates { Certificate }
import ./cycles
import ./loops { Loop }
import ./pair_rankings
import ./rankings
import ./verdicts { Report, supports }
import ./walks

pub fn solve(subject: Loop, effort: Effort, is_short: Bool = false) -> Report {
  claim result.verdict == :unknown
    or supports(certificate_text.parse(subject, result.text), result.verdict, subject)

  // Given just the loop and the text, the checker comes to the same verdict.
  claim result.verdict == :unknown or verdicts.judge(subject, result.text).verdict == result.verdict

  (open, shared) = match rankings.search(subject, :plain) {
    :ranked(ranking) => return certified(subject, :stops(ranking))
    :unranked(positions, scores) => (positions, scores)
  }

  longest = match cycles.search(subject, open, effort) {
    :found(cycle) => return certified(subject, :endless(cycle))
    :none_found(passes) => passes
  }

  if walks.search(subject, open, effort) is some(cycle) {
    return certified(subject, :endless(cycle))
  }

  var budget = Budget.for_pairs(effort)
  match pair_rankings.search(subject, shared, open, edit budget) {
    :ranked(found) => {
      var ranking = found
      if is_short { ranking.shorten() }
      certified(subject, :stops_by_pairs(ranking))
    }
    :unranked(doubtful) => unknown(doubtful, longest, is_out_of_budget: false)
    :out_of_budget(doubtful) => unknown(doubtful, longest, is_out_of_budget: true)
  }
}

fn certified(subject: Loop, certificate: Certificate) -> Report {
  claim supports(certificate_text.parse(subject, result.text), result.verdict, subject)

  text = certificate_text.write(subject, certificate)
  judgment = verdicts.judge(subject, text)
  if judgment.verdict == :rejected { panic("the solver's own certificate was {judgment.text}") }
  Report { verdict: judgment.verdict, text }
}

fn unknown(open: [Int], longest_cycle: Int, is_out_of_budget: Bool) -> Report {
  claim result.verdict == :unknown and result.text.starts_with("unknown")

  branches = if open.size == 1 { "branch" } else { "branches" }
  extent = if longest_cycle == 0 {
    "but the search gave up even on cycles of 1 pass"
  } else {
    "in cycles of up to {longest_cycle.with_noun("pass", "passes")} or in sample runs"
  }

  advice = if is_out_of_budget {
    "\nThe budget ran out in the search by pairs of branches. Try a larger --effort."
  } else {
    ""
  }

  text = """
    unknown

    No score was found for {branches} {open.map(position => "{position + 1}").join(", ")}.{advice}
    No repeating state was found, {extent}.
    This shows neither that the loop stops nor that it's endless.
    """
  Report { verdict: :unknown, text }
}
