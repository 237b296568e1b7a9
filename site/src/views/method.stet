// What the figures mean, and what they leave out.

pub view Method() {
  <section class="method" aria-label="How it’s worked out">
    <div>
      <h2>"The count"</h2>
      <p>
        "Everyone votes yes or no, and every combination is counted once. Nothing is sampled, and weights are only rounded to be shown, unless you choose whole votes, which are then the weights that count. John Banzhaf used this count in 1965, to show that three of a county board’s six members had no power at all."
      </p>
    </div>
    <div>
      <h2>"Weights and blocs"</h2>
      <p>
        "Each part of the blend is shared out in proportion, or equally if nobody has contributed that way. A bloc is one voter, with all its members’ weight, and each of them still counts toward the head count."
      </p>
    </div>
    <div>
      <h2>"What it leaves out"</h2>
      <p>
        "The index measures what the rules allow. It doesn’t know who tends to agree, who stays away or who is persuasive, so it’s no forecast of how your votes will go."
      </p>
    </div>
  </section>
}
