import icons { Icon }

// One of the numbered things that someone has to do. It goes in an `ol.steps`.
pub view Step(number: Int, title: Str, is_done: Bool, children: view()) {
  <li class.done={is_done}>
    <span class="step-mark">
      if is_done {
        <Icon name={icons.check}/><span class="sr-only">"Done"</span>
      } else {
        "{number}"
      }
    </span>
    <div class="stack"><h3>{title}</h3>children()</div>
  </li>
}
