import storage

// The first seal that this browser was shown. The server's own copy would prove nothing about
// whether the server had changed it.
pub live first_seen = storage.slot("seal", "", area: :device)

// Shows the seal before the draw, and remembers it.
pub view SealNote(seal: Text) {
  task remember {
    if @first_seen.value.is_empty() { @first_seen.set(seal) }
  }

  <section class="reading">
    <h2>"The seal"</h2>
    <p class="muted">
      "All the luck in the draw comes from one secret seed, chosen when entries opened. This is its fingerprint. Your browser has kept a copy, so afterward you can check that the seed wasn't swapped."
    </p>
    <code class="fingerprint">{seal}</code>
  </section>
}
