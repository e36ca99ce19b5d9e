// The flow, and the figures that go with it.
import ../rules/gauging { Gauging }
import ../rules/wording { fixed, flow_text, flow_text_like, percent, rated_flow_text }

pub view Summary(gauging: Gauging, rated: F64?) {
  <div class="summary">
    <div>
      <Total gauging={gauging}/>
      if rated is some(flow) {
        <p class="rated">"Rated flow " <strong>"{rated_flow_text(flow)} m³/s"</strong></p>
      }
    </div>
    <dl class="figures">
      <Figure name="Wetted width" amount="{gauging.wetted_width} m">
        if gauging.dry_width > 0 { "{gauging.dry_width} m dry left out" }
      </Figure>
      <Figure name="Area" amount="{fixed(F64(gauging.area), 2)} m²">
        {gauging.vertical_count().with_noun("vertical", "verticals")}
      </Figure>
      <Figure name="Mean speed" amount={gauging.mean_speed().map(speed => "{fixed(speed, 3)} m/s")}>
        ""
      </Figure>
      <Figure name="Largest strip" amount={gauging.largest_share().map(share => percent(share))}>
        "limit {gauging.limit}%"
      </Figure>
    </dl>
  </div>
}

view Total(gauging: Gauging) {
  <div class="total" role="status">
    <h2>"Flow"</h2>
    if gauging.total is some(total) {
      <p class="amount">{flow_text(total)} <span>" m³/s"</span></p>
      if gauging.upstream > 0 {
        <p class="remark">
          "after subtracting {flow_text_like(gauging.upstream, total)} that runs backward"
        </p>
      }
    } else {
      <p class="amount unknown">"Not known yet"</p>
      if gauging.partial_flow() is some(so_far) {
        <p class="remark">"{flow_text(so_far)} m³/s in the strips measured so far"</p>
      }
    }
  </div>
}

view Figure(name: Str, amount: Text?, children: view()) {
  <div>
    <dt>{name}</dt>
    <dd class="amount">{amount else "–"}</dd>
    <dd class="remark">children()</dd>
  </div>
}
