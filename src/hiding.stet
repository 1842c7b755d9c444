// Hiding an abusive item that can no longer be taken down.
