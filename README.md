# Which Word Was Being Read

A server that collects eye tracker samples, and works out which word was being read.
