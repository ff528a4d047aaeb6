// Shows which rule decides between two workers, and the ties that led to it.
import printf
import unicode
import ./fields { stands_for }
import ./instructions { digits }
import ./keys { key_of }
import ./labels { full_label, short_label }
import ./mistakes { Mistake }
import ./order { Rule, Worker, decides }
import ./roster { Roster }
import ./wording

spec fn is_known_as(hall: Roster, row: Int, id: Str) -> Bool {
  field = hall.compiled.id_field
  worker = hall.workers.get(row) else return false
  worker.value(field) is some(value) and stands_for(field.kind, unicode.trim(id), value)
}

fn find_row(hall: Roster, id: Str) -> Int {
  claim if succeeds { is_known_as(hall, result, id) }
  claim every row in 0..hall.workers.size {
    if is_known_as(hall, row, id) { succeeds and result == row }
  }

  field = hall.compiled.id_field
  wanted = field.read(unicode.trim(id))
  hall.workers.find_where(worker => worker.value(field) == wanted)
    else fail Mistake { message: "nobody on the roster has {field.name} {id}" }
}

// What a rule sees of a worker.
fn evidence(rule: Rule, worker: Worker) -> Text {
  match rule.ordering {
    :by(sorting) => sorting.field.show(worker.value(sorting.field) else return "(missing)")
    :put(_, condition) => if worker.meets(condition) { "yes" } else { "no" }
  }
}

// The last of these rules is the one that decides.
fn steps_table(rules: [Rule], ahead: Worker, behind: Worker, labels: [Text]) -> Text {
  var lines: List<List<Text>> = [["", "rule", labels[0], labels[1], "outcome"]]
  for index, rule in rules {
    var line: List<Text> = ["{index + 1}", wording.of_rule(rule)]
    if rule.applies_to(ahead) and rule.applies_to(behind) {
      outcome = if index == rules.size - 1 { "decides" } else { "tied" }
      line.append([evidence(rule, ahead), evidence(rule, behind), outcome])
    } else {
      line.append(["", "", "doesn't apply"])
    }

    lines.push(line)
  }

  unicode.format_table(lines, [:right])
}

// `first` and `second` are rows, and `at` is the deciding rule's position.
data Ruling { first: Int, second: Int, at: Int }

fn settle(hall: Roster, one_id: Str, other_id: Str) -> Ruling {
  // It's about the two who were named, and any two on the roster get an answer.
  claim if succeeds {
    (is_known_as(hall, result.first, one_id) and is_known_as(hall, result.second, other_id))
      or (is_known_as(hall, result.first, other_id) and is_known_as(hall, result.second, one_id))
  }

  claim if fails {
    every a in 0..hall.workers.size {
      every b in 0..hall.workers.size {
        if is_known_as(hall, a, one_id) and is_known_as(hall, b, other_id) { a == b }
      }
    }
  }

  // The rule is the first that separates them, and their keys agree with it.
  claim if succeeds {
    decides(hall.compiled.rules, result.at, hall.workers[result.first], hall.workers[result.second])
      and key_of(hall.compiled.rules, hall.workers[result.first])
        .less(key_of(hall.compiled.rules, hall.workers[result.second]))
  }

  one = find_row(hall, one_id)
  other = find_row(hall, other_id)
  if one == other {
    fail Mistake { message: "{one_id} and {other_id} are the same worker" }
  }

  decision = keys.decide(hall.compiled, hall.workers[one], hall.workers[other])
    else panic("two workers on a roster are never tied")
  (first, second) = if decision.favors_first { (one, other) } else { (other, one) }
  proof keys.keys_sort_as_the_rules_say(hall.compiled, hall.workers[first], hall.workers[second])
  Ruling { first, second, at: decision.rule }
}

pub fn between(hall: Roster, one_id: Str, other_id: Str) -> Text {
  Ruling { first, second, at } = settle(hall, one_id, other_id)
  ahead = hall.workers[first]
  behind = hall.workers[second]
  labels = [short_label(hall, first), short_label(hall, second)]
  rule = hall.compiled.rules[at]

  verdict = "{full_label(hall, first)} goes before {full_label(hall, second)}."
  reason = "Rule {at + 1}, on line {rule.line}, decides: {wording.of_rule(rule)}"
  steps = steps_table(hall.compiled.rules[..at + 1], ahead, behind, labels)
  key_lines: List<List<Text>> = [
    ["", "part {at + 1}", "whole key"],
    [labels[0], digits(keys.encode_rule(rule, ahead)), keys.build(hall.compiled, ahead)],
    [labels[1], digits(keys.encode_rule(rule, behind)), keys.build(hall.compiled, behind)],
  ]

  summary = [verdict, reason].map(line => printf.replace_control_chars(line)).join("\n")
  "{summary}\n\n{steps}\n{unicode.format_table(key_lines, [])}"
}
