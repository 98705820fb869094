// How the figures are reached, for someone who has to defend them.
pub view Method() {
  <footer>
    <section>
      <h2>"How it projects"</h2>
      <p>
        "An age’s renewal rate is everyone who stayed, divided by everyone who could have. Only "
        "counts that you entered take part. Each row goes on from its latest count at those rates, "
        "so a weak intake may well do worse than shown. Past your oldest age, the rate of the last "
        "three ages carries on."
      </p>
    </section>
    <section>
      <h2>"Row or diagonal?"</h2>
      <p>
        "Each loss is compared with the other intakes’ at the same age. A row that keeps losing too "
        "many points to who was signed up. A diagonal points to something that happened to everyone, "
        "such as a price rise, and becomes a column by calendar month. Either has to stand out even "
        "without its worst cell. Unusually good months and intakes are set aside first, so that they "
        "don’t become the standard for the rest."
      </p>
    </section>
    <section>
      <h2>"What excluding does"</h2>
      <p>
        "It says that a loss won’t be repeated, so the rates leave it out. The people who left are "
        "still gone. An excluded intake’s ad spend and sign-ups also leave the average cost. If a "
        "count is simply wrong, type over it or delete it instead. Your work is kept in this "
        "browser, and sent nowhere."
      </p>
    </section>
  </footer>
}
