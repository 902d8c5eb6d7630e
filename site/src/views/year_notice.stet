// What a hard year brings, and what helps.
import icons { Icon }
import ../rules/years { YearKind }

pub view YearNotice(lead: Str, kind: YearKind) {
  <p class="year-notice">
    match kind {
      :ordinary => <Icon name={icons.sprout}/>
      :hopper => <Icon name={icons.bug}/>
      :cold => <Icon name={icons.snowflake}/>
      :dry => <Icon name={icons.sun}/>
    }
    <span><b>"{lead} a {kind.name} year. "</b> {years.describe(kind)}</span>
  </p>
}
