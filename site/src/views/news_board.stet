// The season's latest news, in a place of its own.
import browser
import icons { Icon }
import ../headlines

pub view NewsBoard() {
  <div class="news" role="status" aria-label="News">
    for i, news in headlines.shown key i {
      match news {
        :hatched(brood) => <p><Icon name={icons.egg}/> "The {brood.name} brood has hatched!"</p>
        :found_grain(name, brood) => <p class="caution">
          <Icon name={icons.wheat}/>
          "{name}, of the {brood.name} brood, has discovered the grain!"
        </p>
        // It comes only once, and "Start the season" may be a long way down the page.
        :completed => <p class="celebration" on.mount={element.scroll_into_view(block: :center)}>
          <Icon name={icons.party_popper}/>
          "Hooray! Your farm is complete!"
        </p>
      }
    }
  </div>
}
