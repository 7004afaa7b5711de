package shifts

// #cgo LDFLAGS: ${SRCDIR}/lib/libshifts.a
// #include <stdlib.h>
// #include "lib/shifts.h"
import "C"

import (
	_ "embed"
	"fmt"
	"runtime"
	"unsafe"
)

// Go's build cache ignores an archive in LDFLAGS. Embedding it makes Go notice a new build.
//
//go:embed lib/libshifts.a
var _ string

// A call holds the memory of one call into the library. Results must be copied out before end.
type call struct {
	heap   *C.shifts_Heap
	pinner runtime.Pinner
}

func begin() *call {
	// The reason that a call stopped is kept for each thread.
	runtime.LockOSThread()
	return &call{heap: (*C.shifts_Heap)(C.calloc(1, C.sizeof_shifts_Heap))}
}

func (c *call) end() {
	C.shifts_free_heap(c.heap)
	C.free(unsafe.Pointer(c.heap))
	c.pinner.Unpin()
	runtime.UnlockOSThread()
}

// stopped says why the library rejected an argument or gave up.
func (c *call) stopped() error {
	return fmt.Errorf("shifts: %s", C.GoString(C.shifts_stopped()))
}

// lend lets the library read text until the call ends.
func (c *call) lend(text string) (*C.char, C.size_t) {
	if text == "" {
		return nil, 0
	}
	data := unsafe.StringData(text)
	c.pinner.Pin(data)
	return (*C.char)(unsafe.Pointer(data)), C.size_t(len(text))
}

func goText(text C.shifts_Text) string {
	return string(unsafe.Slice((*byte)(unsafe.Pointer(text.data)), text.size))
}
