// What has to be proved of all of the package's code. Users can't import this file.
//
// Keep `must` lines here. One in a module that users import also applies to their releases, which
// can't use our claims to prove its guards, and so would fail.

must not panic
must terminate

import ./proportions
