// Asks two friends for their names, and begins their evening.
import widgets/dialog { Dialog }
import ../game
import ../rules/exchange { Side }
import ../rules/friends { BadNames, Friends, longest_name, stand_in }
import ../wording

pub view Names(on.close) {
  var first = ""
  var second = ""
  var refusal: BadNames? = none

  fn start() {
    pair = Friends.named(@first, @second) catch reason {
      @refusal = reason
      return
    }

    on.close()
    game.begin(:friends(pair))
  }

  <Dialog class="names as-friends" aria-label="Play a friend" on.close={on.close()}>
    <h2>"Play a friend"</h2>
    <form on.submit={start()} on.input={@refusal = none}>
      <p>"Each name can have up to {longest_name} characters. The first dancer opens."</p>
      <div class="pair">
        <Field side={:first} label="First dancer" name={edit @first} refusal={@refusal}/>
        <Field side={:second} label="Second dancer" name={edit @second} refusal={@refusal}/>
      </div>
      if @refusal is some(reason) {
        <p class="refusal" role="alert">{wording.bad_names(reason)}</p>
      }
      <footer>
        <button type="button" on.click={on.close()}>"Cancel"</button>
        <button class="primary">"Start"</button>
      </footer>
    </form>
  </Dialog>
}

view Field(side: Side, label: Str, edit name: Text, refusal: BadNames?) {
  <label class={side.name}>
    {label}
    <input
      value={edit @name}
      placeholder={stand_in(side)}
      autocomplete="off"
      aria-invalid={refusal == :alike or refusal == :too_long(side)}
    />
  </label>
}
