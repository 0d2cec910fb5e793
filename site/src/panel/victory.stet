// What the coach says once everyone is happy.
import icons { Icon }
import ../address { address_of }
import ../art/stars { StarRow }
import ../rules/campaign { PartyNumber }
import ../rules/invitation { Invitation }
import ../rules/party { Stars }
import ../travel { go_to_surprise }

pub view Victory(stars: Stars, exchange_count: Int, par: Int) {
  exchanges = exchange_count.with_noun("exchange", "exchanges")

  <div class="victory">
    <StarRow stars={stars} class="earned"/>
    <h3>"Everyone’s happy!"</h3>
    if exchange_count > par {
      <p>"That took {exchanges}. It can be done in {par}."</p>
    } else if stars < 3 {
      <p>"That took {exchanges}, which is par. The third star is for doing it without a hint."</p>
    } else {
      <p>"That took {exchanges}, and it can’t be done in fewer."</p>
    }
  </div>
}

pub view Onward(invitation: Invitation) {
  if invitation is :numbered(number) and PartyNumber.of(number + 1) is some(next) {
    <a class="button primary" href={address_of(Invitation.numbered(next).code())} autofocus>
      "Next party"<Icon name={icons.arrow_right}/>
    </a>
  } else {
    <button class="primary" autofocus on.click={go_to_surprise(invitation.chapter())}>
      <Icon name={icons.dices}/>
      if invitation is :surprise(_, _) { "Another surprise" } else { "Try a surprise party" }
    </button>
  }
}
