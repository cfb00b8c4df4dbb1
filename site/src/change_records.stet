// The list of who changed what, which staff have under the bands and under the seasons.
import locale

pub const records_at_a_time = 10

// Its children are a `ChangeRecord` for each of `numbers`, which are newest first, and none until
// they've come. Show older raises `count`, which is how many the caller asks the server for.
pub view ChangeRecords(
  title: Str,
  numbers: List<Int>?,
  edit count: Int,
  children: view(),
  ...section,
) {
  <section ...>
    <h2>{title}</h2>
    if numbers is some(shown) {
      if shown.is_empty() { <p class="empty">"No change has been recorded yet."</p> }
      children()
      if shown.last() is some(oldest) and oldest > 1 {
        <button on.click={@count += records_at_a_time}>"Show older"</button>
      }
    }
  </section>
}

// Its children show the figures.
pub view ChangeRecord(who: Str, did: Str, at: Moment, children: view(), remark: Str? = none) {
  <article class="stack">
    <hgroup>
      <h3><bdi>{who}</bdi>" {did}"</h3>
      <p>
        {locale.date_time(at)}
        if remark is some(text) { " · {text}" }
      </p>
    </hgroup>
    children()
  </article>
}

// A figure, with what it was if that's different.
pub view Figure(was: Text?, now: Text?, is_help: Bool = false) {
  if was != now {
    <span class="changed">
      if was is some(text) { <del><span class="sr-only">"was "</span>{text}</del> }
      if now is some(text) { <ins><span class="sr-only">" now "</span>{text}</ins> }
    </span>
  } else if now is some(text) {
    if is_help { <strong class="ember">{text}</strong> } else { "{text}" }
  }
}
