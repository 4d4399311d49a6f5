// A label's result, as both a batch's reply and the list show it.
import json { Json }
import ./mapping { Outcome }

// It has an identifier, or else the reason why the label was refused.
pub data LabelView is Json { label: Text, identifier: Text?, reason: Reason?, rules: List<Text> }
pub type Reason = conflict | no_match | too_long

pub spec fn LabelView.shows(self, label: Str, outcome: Outcome) -> Bool {
  @label == label and match outcome {
    :mapped(identifier, rules) =>
      @identifier == some(identifier) and @reason is none and @rules == rules
    :conflict(rules) => @identifier is none and @reason is some(:conflict) and @rules == rules
    :no_match => @identifier is none and @reason is some(:no_match) and @rules.is_empty()
    :too_long => @identifier is none and @reason is some(:too_long) and @rules.is_empty()
  }
}

pub fn view_of(label: Str, take outcome: Outcome) -> LabelView {
  claim result.shows(label, outcome)

  match take outcome {
    :mapped(identifier, rules) => LabelView { label, identifier, reason: none, rules }
    :conflict(rules) => LabelView { label, identifier: none, reason: :conflict, rules }
    :no_match => LabelView { label, identifier: none, reason: :no_match, rules: [] }
    :too_long => LabelView { label, identifier: none, reason: :too_long, rules: [] }
  }
}
