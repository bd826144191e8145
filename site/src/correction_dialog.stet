// The form for correcting a founded family's names. Nothing is saved until it's sent.
import widgets/dialog
import ./families { Family }
import ./form_parts { FormFooter, NameFields, objections_to }
import ./shop

// `on.close` sends the family as the form leaves it, whether or not it was corrected.
pub view CorrectionDialog(family: Family, on.close: Family) {
  var names = family.names()

  live objections = match shop.obstacle_to_correcting(family, @names) {
    some(:missing) => "Another tab has corrected or forgotten them, so these names can’t be saved."
    some(:twin) =>
      "You have another family with these names and the same heirs. Forget one of them first."
    none => objections_to(@names)
  }

  fn save() {
    typed = @names
    if await shop.correct(family, typed) { await on.close(family.renamed(typed)) }
  }

  <dialog.Dialog
    class="roomy correcting"
    aria-labelledby="correction-title"
    on.close={on.close(family)}
  >
    <header>
      <h2 id="correction-title">"Correct their names"</h2>
      <button class="ghost" on.click={on.close(family)}>"Close"</button>
    </header>
    <form on.submit={await save()}>
      <p class="how">
        "The whole chronicle will use these, even the lives that are already written. A link that you’ve already sent keeps the old ones."
      </p>
      <NameFields names={edit @names}/>
      <FormFooter objections={@objections}>"Save the names"</FormFooter>
    </form>
  </dialog.Dialog>
}
