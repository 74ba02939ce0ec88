// The frame around every screen that needs an account.
import avatar { Avatar }
import drafts
import icons { Icon }
import router
import ../../src/account
import ../../src/shelters
import ./layout { Layout }

pub view Shell(children: view()) in Layout {
  live me = await Server.account.me()
  live choices = await Server.shelters.choices()

  // The links to the totals keep a choice of shelter, unless it would only be refused.
  live asked = router.query("shelter")
  live chosen = if @asked == "all" or @choices.any(it => @asked == "{it.id}") {
    @asked
  } else {
    none
  }

  // Shows what other people have done meanwhile.
  task live { await Server.follow_changes() }

  <div class="shell">
    <header>
      <a class="brand" href="/" aria-label="Opened a Bed">
        <Icon name={icons.bed_single}/><span>"Opened a Bed"</span>
      </a>
      <nav>
        if @me.permissions.may_report {
          <NavLink screen="report" icon={icons.circle_plus} label="New report"/>
          <NavLink screen="reports" icon={icons.clipboard_list} label="Reports"/>
        }
        <NavLink screen="what-if" icon={icons.door_open} label="What if" shelter={@chosen}/>
        <NavLink screen="overview" icon={icons.chart_bar} label="Overview" shelter={@chosen}/>
        if @me.permissions.may_coordinate {
          <NavLink screen="obstacles" icon={icons.construction} label="Obstacles"/>
          <NavLink screen="shelters" icon={icons.house} label="Shelters"/>
          <NavLink screen="people" icon={icons.users} label="People"/>
        }
      </nav>
      <div class="row">
        <a class="button ghost" href="/account" aria-label="Your account">
          <Avatar name={@me.name}/>
          <span class="name">{@me.name}</span>
        </a>
        <button
          class="ghost icon"
          aria-label="Sign out"
          title="Sign out"
          on.click={Server.sign_out("/")}
        >
          <Icon name={icons.log_out}/>
        </button>
      </div>
    </header>
    <main class="flow">
      children()
      <drafts.UnsavedDrafts/>
    </main>
  </div>
}

// Sends each person to the screen that they use the most.
view Home() at "/" in Shell {
  live me = await Server.account.me()

  task go_on {
    router.replace(match @me.role {
      :worker => "/report"
      :manager => "/what-if"
      :coordinator => "/overview"
    })
  }
}

view NavLink(screen: Str, icon: icons.Drawing, label: Str, shelter: Text? = none) {
  <a
    href={if shelter is some(id) { "/{screen}?shelter={id}" } else { "/{screen}" }}
    aria-current={if router.segments().first() == screen { "page" }}
  >
    <Icon name={icon}/>
    {label}
  </a>
}
