// Judges a certificate's text. This is the only way to a verdict of `stops` or `endless`.
import ./certificate_text { condition_name, drop_name, pair_name, score_name }
import ./certificates { Certificate }
import ./checker { BranchFlaw, Flaw, Quantity }
import ./loops { Loop }

// The first three are about the loop. `rejected` says only that a certificate is wrong.
pub table Verdict | exit_code: u8 {
  stops           | 0
  endless         | 1
  unknown         | 3
  rejected        | 4
}

// A verdict, and what to print for it.
pub data Report { verdict: Verdict, text: Text }

// The certificate is right, and is of the kind that the verdict names.
pub spec fn supports(certificate: Certificate, verdict: Verdict, subject: Loop) -> Bool {
  match certificate {
    :stops(ranking) => verdict == :stops and checker.ranks(ranking, subject)
    :stops_by_pairs(ranking) => verdict == :stops and checker.ranks_pairs(ranking, subject)
    :endless(cycle) => verdict == :endless and checker.repeats(cycle, subject)
  }
}

pub fn judge(subject: Loop, text: Str) -> Report {
  claim result.verdict == :rejected
    or supports(certificate_text.parse(subject, text), result.verdict, subject)

  claim result.text.starts_with(result.verdict.name)

  certificate = certificate_text.parse(subject, text) catch e {
    return rejection("line {e.line}, column {e.column}: {e.message}")
  }

  checker.verify(subject, certificate) catch flaw { return rejection(flaw_text(flaw)) }
  match certificate {
    :stops(_) | :stops_by_pairs(_) => Report {
      verdict: :stops,
      text: "stops: the certificate checks exactly for every branch",
    }
    :endless(cycle) => Report {
      verdict: :endless,
      text: "endless: the values return after {cycle.passes.size.with_noun("pass", "passes")}",
    }
  }
}

fn rejection(reason: Str) -> Report { Report { verdict: :rejected, text: "rejected: {reason}" } }

fn flaw_text(flaw: Flaw) -> Text {
  match flaw {
    :wrong_branch_count => "the certificate doesn't cover every branch"
    :in_branch(branch, detail) => "in branch {branch + 1}, {branch_flaw_text(detail)}"
    :uneven_scores => "every branch must have equally many scores"
    :missing_pair(first, second) => "the certificate doesn't cover {pair_name(first, second)}"
    :in_pair(first, second, detail) => "in {pair_name(first, second)}, {branch_flaw_text(detail)}"
    :wrong_value_count => "the start needs one value for each variable"
    :no_passes => "a cycle needs at least one pass"
    :in_pass(pass, detail) => "pass {pass + 1} {detail.message}"
    :no_return => "the last values aren't the starting ones"
  }
}

fn branch_flaw_text(flaw: BranchFlaw) -> Text {
  match flaw {
    :no_such_score => "the score that's lowered doesn't exist"
    :bad_equation(quantity, detail) => "the equation for {quantity_name(quantity)} {detail.message}"
  }
}

fn quantity_name(quantity: Quantity) -> Text {
  match quantity {
    :zero => "0"
    :condition(position) => condition_name(position)
    :drop(position) => drop_name(position)
    :score(position) => score_name(position)
  }
}
