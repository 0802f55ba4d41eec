// What each side sees while a study is being handed over.
import calls
import ../../src/handing_over { Incoming }
import ./editor_dialog { EditorDialog, SubmitOrCancel }
import ./layout { Field }

pub view HandOverDialog(study_id: Text, on.close) {
  <EditorDialog label="Hand over this study" on.close={on.close()}>
    <form
      id="editor"
      on.submit={
        await Server.handing_over.offer(study_id, form)
        on.close()
      }
    >
      <hgroup>
        <h2>"Hand over this study"</h2><p>"Offer it to another researcher, or to an admin."</p>
      </hgroup>
      <Field label="Their email" name="email" type="email" required autofocus autocomplete="off"/>
      <p class="muted">
        "It's yours until they accept. Then it's theirs, with its results and answers, and you can't see its tabs, change it or take part in it."
      </p>
      <p class="muted">"No mail is sent, so tell them to look at their Studies screen."</p>
      <SubmitOrCancel label="Offer study" on.close={on.close()}/>
    </form>
  </EditorDialog>
}

pub view StandingOffer(study_id: Text, email: Text) {
  live decision = calls.deciding_on(email)

  <div class="card offer">
    <p>"Offered to " <strong>{email}</strong> ". It's yours until they accept."</p>
    <button on.click={await Server.handing_over.take_back(study_id, @decision.seen)}>
      "Take back"
    </button>
  </div>
}

pub view IncomingOffers(offers: [Incoming]) {
  <section class="incoming-offers">
    <hgroup>
      <h2>"Offered to you"</h2>
      <p>"Accepting makes a study yours. You can't accept one that you've taken part in."</p>
    </hgroup>
    <ul class="stack">
      for offer in offers { <IncomingOffer offer={offer}/> }
    </ul>
  </section>
}

view IncomingOffer(offer: Incoming) {
  live decision = calls.deciding_on(offer)

  <li class="card offer">
    <div><h3>{offer.title}</h3><p class="muted">"From {offer.owner_name}"</p></div>
    <div class="row">
      <button class="primary" on.click={await Server.handing_over.accept(@decision.seen)}>
        "Accept"
      </button>
      <button on.click={await Server.handing_over.decline(@decision.seen)}>"Decline"</button>
    </div>
  </li>
}
