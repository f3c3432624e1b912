import ./views/board { Board }
import ./views/window { SiteWindow }

view Page() {
  <div class="page light">
    <main>
      <SiteWindow><Board/></SiteWindow>
    </main>
  </div>
}
