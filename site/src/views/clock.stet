import icons { Icon }
import locale
import ../pressroom

pub view ShopClock() {
  live next_timer = pressroom.shop.next_timer(pressroom.now)

  <div class="clock" role="group" aria-label="Shop clock">
    if pressroom.time_ahead > 0s {
      <small>"{locale.duration(pressroom.time_ahead)} ahead"</small>
    }
    <time>{locale.moment_time(pressroom.now)}</time>
    <button class="small" on.click={pressroom.advance_clock(10m)}>"+10 min"</button>
    <button class="small" on.click={pressroom.advance_clock(1h)}>"+1 hour"</button>
    <button class="small" disabled={@next_timer is none} on.click={pressroom.skip_to_next_timer()}>
      <Icon name={icons.skip_forward}/>"Next timer"
    </button>
  </div>
}
