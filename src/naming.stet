// Says whether two mentions are the same comment.

import ./documents { Lexeme }
import ./mentions { Mention }

// Two mentions in a pass are the same comment just when they have the same name. A comment is known
// by its marker, so that it can be followed even if it's reworded. Its form is only part of its
// name where the marker isn't enough to tell it from others.
pub data Name { marker: Text?, form: Lexeme? }

// Names the mentions in one pass. It has the forms that each marker has in each text.
pub type Names { input: Forms, output: Forms }

type Forms = Map<Text?, Set<Lexeme>>

pub fn Names.new(before: [Mention], after: [Mention]) -> Names {
  Names { input: forms_of(before), output: forms_of(after) }
}

fn forms_of(all: [Mention]) -> Forms {
  var forms = Forms()
  for each in all { forms.get_or_insert(each.marker, Set()).add(each.form) }
  forms
}

pub fn Names.of(self, mention: Mention) -> Name {
  Name { marker: mention.marker, form: if @needs_form(mention) { mention.form } else { none } }
}

// The sample's own comments have no marker. And an earlier pass may have copied a marker into
// comments with different forms. Those of them that come out unchanged are known by their forms,
// so that no other is said to have become one.
fn Names.needs_form(self, mention: Mention) -> Bool {
  if mention.marker is none { return true }
  is_shared = @input.get(mention.marker) is some(forms) and forms.size > 1
  is_shared and has(@input, mention) and has(@output, mention)
}

// Returns whether no comment went in with this marker and form.
pub fn Names.is_new(self, mention: Mention) -> Bool { not has(@input, mention) }

fn has(forms: Forms, mention: Mention) -> Bool {
  forms.get(mention.marker) is some(with_marker) and with_marker.has(mention.form)
}

// The name of the comment that a mention stems from, before any pass made copies of it.
pub fn origin(mention: Mention) -> Name {
  Name { marker: mention.marker, form: if mention.marker is none { mention.form } else { none } }
}
