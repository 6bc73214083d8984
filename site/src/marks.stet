// How a week's kind is shown and chosen. Each kind has an icon as well as a colour.
import icons { Icon }
import ../../share/weeks { Kind }

pub view KindIcon(kind: Kind) {
  <span class="kind-icon {kind.name}">
    match kind {
      :popular => <Icon name={icons.sun}/>
      :ordinary => <Icon name={icons.leaf}/>
      :hard => <Icon name={icons.snowflake}/>
    }
  </span>
}

pub view KindBadge(kind: Kind) {
  <span class="badge kind-badge {kind.name}"><KindIcon kind={kind}/>{kind.label}</span>
}

pub view KindPicker(label: Str, chosen: Kind, on.choose: Kind) {
  <div class="segmented" role="group" aria-label={label}>
    for kind in Kind.all {
      <button
        type="button"
        class={kind.name}
        aria-pressed={kind == chosen}
        on.click={on.choose(kind)}
      >
        <KindIcon kind={kind}/>{kind.label}
      </button>
    }
  </div>
}
