// The figures under the picture.
import ./records
import ./session
import ./verdict

pub view Buckets() {
  water = session.game.water

  <div class="buckets">
    <dl>
      <div class="cistern" class.low={water.cistern * 8 < water.total}>
        <dt>"Cistern"</dt><dd>{water.cistern.with_commas()}</dd>
      </div>
      <div class="in-crypt"><dt>"Crypt"</dt><dd>{water.in_crypt().with_commas()}</dd></div>
      <div class="drain"><dt>"Drain"</dt><dd>{water.drain.with_commas()}</dd></div>
      <div class="total"><dt>"Buckets"</dt><dd>{water.total.with_commas()}</dd></div>
    </dl>
    <div class="shares" aria-hidden="true">
      <span class="cistern" style.flex-grow="{water.cistern}"></span>
      <span class="in-crypt" style.flex-grow="{water.in_crypt()}"></span>
      <span class="drain" style.flex-grow="{water.drain}"></span>
    </div>
  </div>
}

pub view Deliveries() {
  <dl class="deliveries">
    <dt>"Barrels delivered"</dt>
    <dd>"{session.game.delivered()} of {session.game.barrels.size}"</dd>
    if records.all.best.get(session.level.name) is some(best) {
      <dd class="best">"Best: {verdict.in_brief(best)}"</dd>
    }
  </dl>
}
