// The decisions that are due for review.
import extra/data_table
import ../../share/calendar { day_text }
import ../../src/reviews { Review }
import ./layout { Wide }

view ReviewsScreen() at "/reviews" in Wide {
  live due = await Server.reviews.due()
  live columns = [
    data_table.column("title", "Decision", cell_class: "wrap", also_shows: ["number"]),
    data_table.column("review_day", "Review day"),
  ]
  live table = data_table.table(@due, review => "{review.number}", @columns)

  <title>"Due for review"</title>
  <header>
    <hgroup>
      <h1>"Due for review"</h1>
      <p>
        "Decisions in force whose review day has passed, or is at most 60 days away. Each leaves this list once its replacement or cancellation is approved."
      </p>
    </hgroup>
  </header>
  <data_table.DataTable
    table={@table}
    label="Decisions to review"
    empty="Nothing is due for review."
  >
    view cell(review, field) { <ReviewCell review={review} field={field}/> }
  </data_table.DataTable>
}

view ReviewCell(review: Review, field: Str) {
  if field == "review_day" {
    <div class="row">
      <time>{day_text(review.review_day)}</time>
      if review.is_overdue { <span class="badge danger">"Overdue"</span> }
    </div>
  } else {
    <div class="two-lines">
      <a class="row-link" href="/decisions/{review.number}">{review.title}</a>
      <small class="muted">"Decision {review.number}"</small>
    </div>
  }
}
