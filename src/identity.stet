// Tells whether two names are one file, as they may be through a link or on a disk that ignores
// case.
import io
import unix { Metadata }

pub type Identity { device: Int, inode: Int }

pub fn Identity.of_stat(stat: io.Stat) -> Identity {
  Identity { device: stat.device, inode: stat.inode }
}

pub fn Identity.of_metadata(real: Metadata) -> Identity {
  Identity { device: real.device, inode: real.inode }
}
