// What the library and the forms do.
part of app

// A part type's form goes back to the library that it was opened from.
pub fn App.close_dialog(edit self) {
  is_from_library = @dialog is some(:editing(editing)) and editing.subject.is_part_type()
  @dialog = if is_from_library { :library } else { none }
  @notice.clear()
}

pub fn App.place_part(edit self) {
  claim @editor.is_one_step_from(old @editor)

  (x, y) = placement.for_part(@editor)
  @editor.add(:part(Part { part_type: @library_row }), x, y)
  @close_dialog()
}

pub fn App.remove_part_type(edit self) {
  claim @editor.is_one_step_from(old @editor)

  at = @library_row
  @notice.clear()
  @editor.change((edit draft) => draft.remove_type(at)) catch in_use {
    @notice = "{in_use.by} has this type, so it can't be deleted."
  }
}

pub fn App.open_form(edit self, subject: Subject) {
  layout = @editor.layout.value
  fields = match subject {
    :panel => forms.for_panel(layout.panel)
    :new_label => forms.for_label("", design.usual_label_height)
    :item(at) => forms.for_item(layout.items[at], layout.panel, @side)
    :part_type(at) => forms.for_part_type(layout.part_types[at])
    :new_part_type => {
      // The maker may have deleted every type.
      model = layout.part_types.get(@library_row) else part.starter_types[0]

      // allow(slow-guard): it looks at one name, once for a key.
      forms.for_part_type(part.PartType { ..model, name: "{model.name} 2" })
    }
  }

  @dialog = :editing(Editing { subject, form: fields })
}

fn App.apply(edit self, subject: Subject, filled: Form) {
  side = @side
  match subject {
    :panel => @editor.change((edit draft) => draft.set_panel(forms.read_panel(filled)))
    :new_label => {
      label = forms.read_label(filled)
      (x, y) = placement.for_label(@editor, label)
      @editor.add(:label(label), x, y)
      @side = :front
    }
    :item(at) => @editor.change((edit draft) => {
      draft.replace_item(
        at,
        forms.read_item(filled, draft.items[at], draft.panel, side),
      ) catch design.NameTaken(_) {
        fail form.Invalid { field: :name, reason: "belongs to another item" }
      }
    })
    :part_type(at) =>
      @editor.change((edit draft) => draft.replace_type(at, forms.read_part_type(filled)))
    :new_part_type => {
      @editor.change((edit draft) => draft.add_type(forms.read_part_type(filled)))
      @library_row = @editor.layout.part_types.size - 1
    }
  }
}

// Accepts the open form and closes it. If a field is wrong, the form stays open with a complaint,
// nothing changes, and this returns that field.
pub fn App.submit_form(edit self) -> form.Field? {
  claim @editor.is_one_step_from(old @editor)

  // A size that's typed for the panel moves no item.
  claim if old @dialog is some(:editing(editing)) and editing.subject is :panel {
    @editor.layout.items == old @editor.layout.items
  }

  some(:editing(editing)) = copy @dialog else return none
  @apply(editing.subject, editing.form) catch invalid {
    @dialog = :editing(Editing { ..editing, complaint: invalid.describe() })
    return invalid.field
  }

  @close_dialog()
  none
}
