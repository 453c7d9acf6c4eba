// This file was called settings.go, and everything worked until it was renamed.
package main

var current Settings

func init() { current = defaults }
