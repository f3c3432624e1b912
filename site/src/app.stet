import ./views/board { Board }
import ./views/checklist { Checklist }
import ./views/window { SiteWindow }

view Page() {
  <div class="page light">
    <main>
      <SiteWindow><Board/></SiteWindow>
      <Checklist/>
    </main>
  </div>
}
