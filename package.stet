stet 55 sha384:26ddffcae810c9e652173bd82c143449b901fbec22662ef3d37be99e9c436ea6b13803723d2f2c6d0cbd96cded67af8a

// All that this program may access. The steps that it starts have all of the user's rights.
// It only looks at the current folder to be sure that --prune won't remove it.
limits src/main.stet
  may read $1, .
  may edit $--out
  may run sh -c *
  only src/runner may use exec.any_program
  only src/hard_links may use FileControl.any_link_in
