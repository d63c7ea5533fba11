// What a new book shows, and the sample that a manager can try.
import icons { Icon }
import widgets/dialog
import ../../src/sample

pub view NoCrops(is_manager: Bool, is_blank: Bool) {
  <div class="empty">
    <Icon name={icons.sprout}/>
    <h2>"No crop has a season ahead"</h2>
    if is_manager {
      <p>
        "Add a crop with the crates that you want each week. Buyers can then record what local growers could supply."
      </p>
      if is_blank {
        <button on.click={await Server.sample.load()}>"Try it with a sample book"</button>
      }
    } else {
      <p>
        "The manager adds crops. Meanwhile you can " <a href="/new-grower">"add growers"</a> "."
      </p>
    }
  </div>
}

pub view SampleNotice(is_manager: Bool) {
  <p class="row muted">
    "This book has sample crops and growers, which are made up."
    if is_manager {
      <button
        class="small"
        on.click={
          detail = "Its crops go, with every offer, agreement and note on them, even those that you've added, and any copies for later years. So do its growers. Your own crops and growers stay, but any offer that your growers have for a sample crop goes with it."
          if await dialog.confirm(
            "Clear the sample?",
            detail: detail,
            accept: "Clear it",
            is_destructive: true,
          ) {
            await Server.sample.clear()
          }
        }
      >
        "Clear the sample"
      </button>
    }
  </p>
}
