// How a screen is laid out: the top bar, a table, and a header and a panel beside it.
import widgets/toasts
import ./rules/campaign { Chapter }
import ./top_bar { TopBar }

pub type Dialog = parties | help

pub view Stage(
  chapter: Chapter,
  on.parties,
  on.help,
  heading: view(),
  notices: view(),
  board: view(),
  panel: view(),
  dialogs: view(),
  ...div,
) {
  <div class="room light {chapter.name}" ...>
    <TopBar on.parties={on.parties()} on.help={on.help()}/>
    <main>
      <header>heading()</header>
      <div class="table">
        notices()
        <div class="floor"><div class="square">board()</div></div>
      </div>
      <div class="panel">panel()</div>
    </main>
    dialogs()
    <toasts.ToastList/>
  </div>
}

// The screen's name, with any control beside it.
pub view Heading(caption: Str, title: Str, children: view()) {
  <div class="heading">
    <hgroup>
      <small>{caption}</small>
      <h2 class="as-typed"><bdi>{title}</bdi></h2>
    </hgroup>
    children()
  </div>
}
