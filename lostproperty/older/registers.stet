// A register is saved as JSON, and an earlier version is upgraded as it's read. Nothing else in
// this folder runs for a register of today's version.
part of lostproperty

import ./report_index { ReportIndex }

pub Register is Json {
  is_saved = true
  version = 3

  fn upgrade(take saved: RegisterV2) -> Register {
    index = ReportIndex(saved.reports)
    for edit find in saved.finds { find.add_missed_matches(saved.reports, index) }
    Register {
      rules: saved.rules,
      finds: saved.finds,
      reports: saved.reports,
      past_rules: saved.past_rules,
    }
  }
}

// In version 2, words didn't match a description that was typed in another width.
type RegisterV2 {
  rules: Rules,
  finds: List<Find>,
  reports: List<LossReport> = [],
  past_rules: List<PastRules> = [],
}
  claim every at, find in @finds { find.number == at + 1 }
  claim every at, report in @reports { report.id.number == at + 1 }
  claim every past in @past_rules { past.find_count <= @finds.size }
  claim every find in @finds {
    every pair in find.matches {
      @reports.get(pair.report.number - 1) is some(report)
        and pair.claim_on == max(report.on, find.intake.on)
        and if pair.status is :open { report.closed_on is none }
    }
  }

  claim every find in @finds { promises.protects_personal(find, @rules) }

pub RegisterV2 is Json {
  version = 2

  fn upgrade(take saved: RegisterV1) -> RegisterV2 {
    for edit find in saved.finds { find.protect_personal(saved.rules) }
    RegisterV2 { rules: saved.rules, finds: saved.finds }
  }
}

// In version 1, what was held in a personal information category could have an earlier route.
type RegisterV1 { rules: Rules, finds: List<Find> }
  claim every at, find in @finds { find.number == at + 1 }
  claim every find in @finds { marks_personal(find, @rules) }
  claim every find in @finds { find.matches.size == 0 }

pub RegisterV1 is Json

// This is all that version 1 kept to, so it's what one is checked for as it's read.
spec fn marks_personal(find: Find, rules: Rules) -> Bool {
  every object in find.objects {
    if object.outcome is none and rules.categories.get(object.label.category) is some(rule) {
      object.rule.personal_information or not rule.personal_information
    }
  }
}
