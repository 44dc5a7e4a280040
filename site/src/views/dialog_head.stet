import icons { Icon }

pub view DialogHead(title: Str, detail: Str = "", on.close) {
  <header>
    <hgroup>
      <h2>{title}</h2>
      if detail != "" { <p>{detail}</p> }
    </hgroup>
    <button class="ghost icon" aria-label="Close" on.click={on.close()}>
      <Icon name={icons.x}/>
    </button>
  </header>
}
