// A box to type a word in, with its buttons beside it and any complaint about the word below.
import ../rules/word { Problem, Word, max_letters }

table complaint_about(problem: Problem) -> Text {
  :blank       => "Type a word first. Any nonsense will do."
  :not_letters => "The river carries one word at a time, in the letters a to z."
  :too_long    => "That's too much of a mouthful. Keep it to {max_letters} letters."
}

// What's in the box, and why it was refused.
pub data Draft { typed: Text = "", complaint: Text? = none }

// Returns the word that was typed, or else none, with a complaint that says why it isn't one.
pub fn Draft.read(edit self) -> Word? {
  word.read(@typed) catch problem {
    @complaint = complaint_about(problem)
    return none
  }
}

// `children` are the buttons.
pub view WordBox(edit draft: Draft, complaint_id: HtmlName, children: view(), ...input) {
  <div>
    <div class="entry">
      <input
        aria-describedby={complaint_id}
        aria-invalid={if @draft.complaint is not none { "true" }}
        autocomplete="off"
        autocapitalize="none"
        spellcheck="false"
        value={edit @draft.typed}
        on.input={@draft.complaint = none}
        ...
      />
      children()
    </div>
    <p id={complaint_id} class="danger" role="alert">
      if @draft.complaint is some(complaint) { {complaint} }
    </p>
  </div>
}
