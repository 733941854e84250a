// The warning that her own book has changes that the browser hasn't stored. It can't be dismissed.
import icons { Icon }
import ../settings

pub view UnsavedNotice() {
  <div class="alert danger unsaved" role="alert">
    <div class="stack">
      <p>
        <strong>"Your changes couldn't be saved on this device."</strong>
        " Closing or reloading this tab loses them. A backup keeps them."
      </p>
      // The sample may be open, and then the button in Settings would download that.
      <div class="row">
        <button class="small" on.click={settings.download_own()}>
          <Icon name={icons.download}/>"Download a backup"
        </button>
      </div>
    </div>
  </div>
}
