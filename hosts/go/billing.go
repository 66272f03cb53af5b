package main

import (
	"errors"
	"fmt"
	"maps"
	"slices"
	"sync"
	"time"

	"stet/steward"
)

// Billing is a small billing service. Its maps stand for database tables, and its lock for the
// transaction that saves an account together with its instructions.
type Billing struct {
	policy steward.Policy

	mu     sync.Mutex
	lines  map[string]*line
	outbox outbox
}

type line struct {
	customer     steward.Customer
	savedAccount string
	nextCheck    *time.Time
}

// A Job is an instruction that's waiting to be carried out for a phone number.
type Job struct {
	Phone       string
	Instruction steward.Instruction
}

func NewBilling(policy steward.Policy) *Billing {
	return &Billing{policy: policy, lines: map[string]*line{}, outbox: newOutbox()}
}

// Open starts an account for a phone number.
func (b *Billing) Open(phone string, zone steward.Zone, customer steward.Customer) error {
	b.mu.Lock()
	defer b.mu.Unlock()
	if b.lines[phone] != nil {
		return fmt.Errorf("%s already has an account", phone)
	}

	account, err := steward.NewAccount(zone)
	if err != nil {
		return err
	}
	defer account.Close()
	saved, err := account.Save()
	if err != nil {
		return err
	}
	b.lines[phone] = &line{customer: customer, savedAccount: saved}
	return nil
}

// Report records events and queues whatever they call for. One that's refused drops only itself,
// and the error joins every refusal.
func (b *Billing) Report(phone string, now time.Time, events ...steward.Event) error {
	b.mu.Lock()
	defer b.mu.Unlock()
	return b.update(phone, now, events)
}

// RunDue decides for every account whose next check has come.
func (b *Billing) RunDue(now time.Time) error {
	b.mu.Lock()
	defer b.mu.Unlock()

	var errs []error
	for _, phone := range slices.Sorted(maps.Keys(b.lines)) {
		if due := b.lines[phone].nextCheck; due != nil && !due.After(now) {
			errs = append(errs, b.update(phone, now, nil))
		}
	}
	return errors.Join(errs...)
}

// TakeJobs empties the outbox, and returns the jobs that still go out, oldest first.
func (b *Billing) TakeJobs() []Job {
	b.mu.Lock()
	defer b.mu.Unlock()
	if len(b.outbox.jobs) == 0 {
		return nil
	}

	jobs := b.outbox.outgoing()
	b.outbox = newOutbox()
	return jobs
}

// update is one transaction. It stores all of its outcome or none, and a refusal doesn't stop it.
func (b *Billing) update(phone string, now time.Time, events []steward.Event) error {
	row := b.lines[phone]
	if row == nil {
		return fmt.Errorf("%s has no account", phone)
	}

	account, err := steward.LoadAccount(row.savedAccount)
	if err != nil {
		return err
	}
	defer account.Close()

	var refusals []error
	for _, event := range events {
		refusals = append(refusals, account.Report(b.policy, event, now))
	}
	result, err := b.prepare(phone, account, now, events)
	if err != nil {
		return errors.Join(append(refusals, err)...)
	}
	b.store(phone, result)
	return errors.Join(refusals...)
}

// An outcome is all that a transaction stores.
type outcome struct {
	decision     steward.Decision
	savedAccount string
	// The line's queued notices of installments, brought up to date, by their place in the outbox.
	installments map[int]steward.InstructionRequestInstallment
	// The running agreements, if one has just been reported.
	agreements []steward.RunningAgreement
}

// prepare makes the calls that follow the reports. It stores nothing, since any of them may fail.
func (b *Billing) prepare(phone string, account *steward.Account, now time.Time, events []steward.Event) (result outcome, err error) {
	if result.decision, err = b.decide(phone, account, now); err != nil {
		return outcome{}, err
	}
	if result.savedAccount, err = account.Save(); err != nil {
		return outcome{}, err
	}
	if result.installments, err = b.currentInstallments(phone, account, now); err != nil {
		return outcome{}, err
	}
	if slices.ContainsFunc(events, isAgreement) {
		status, err := account.Status(b.policy, b.lines[phone].customer, now)
		if err != nil {
			return outcome{}, err
		}
		result.agreements = status.Agreements
	}
	return result, nil
}

func (b *Billing) store(phone string, result outcome) {
	row := b.lines[phone]
	row.savedAccount, row.nextCheck = result.savedAccount, result.decision.NextCheck

	for place, notice := range result.installments {
		b.outbox.jobs[place].Instruction = notice
	}
	for _, agreement := range result.agreements {
		for _, invoice := range agreement.Invoices {
			b.outbox.note(phone, agreed{invoice})
		}
	}
	for _, instruction := range result.decision.Instructions {
		b.outbox.add(phone, instruction)
	}
}

// decide makes a decision. If that calls off retries that are still queued, they won't go out, so it
// reports them as dropped and decides again.
func (b *Billing) decide(phone string, account *steward.Account, now time.Time) (steward.Decision, error) {
	customer := b.lines[phone].customer
	first, err := account.Decide(b.policy, customer, now)
	if err != nil {
		return first, err
	}

	hasDropped := false
	for _, instruction := range first.Instructions {
		callOff, ok := instruction.(steward.InstructionCallOffRetry)
		if ok && b.outbox.hasRetry(phone, callOff.Invoice, callOff.Payment) {
			drop := steward.EventRetryDropped{Invoice: callOff.Invoice, Payment: callOff.Payment}
			if err := account.Report(b.policy, drop, now); err != nil {
				return first, err
			}
			hasDropped = true
		}
	}
	if !hasDropped {
		return first, nil
	}

	second, err := account.Decide(b.policy, customer, now)
	second.Instructions = append(first.Instructions, second.Instructions...)
	return second, err
}

// currentInstallments returns what a line's queued notices of installments should ask for now.
func (b *Billing) currentInstallments(phone string, account *steward.Account, now time.Time) (map[int]steward.InstructionRequestInstallment, error) {
	notices := map[int]steward.InstructionRequestInstallment{}
	for _, place := range b.outbox.places[phone] {
		if notice, ok := b.outbox.jobs[place].Instruction.(steward.InstructionRequestInstallment); ok {
			due, err := account.AmountDue(b.policy, notice.Agreement, notice.Date, now)
			if err != nil {
				return nil, err
			}
			notice.Remainder, notice.Shares = due.Remainder, due.Shares
			notices[place] = notice
		}
	}
	return notices, nil
}

// The library accepts a pointer to an event as it does the event itself.
func isAgreement(event steward.Event) bool {
	switch event.(type) {
	case steward.EventAgreementMade, *steward.EventAgreementMade:
		return true
	}
	return false
}

// An outbox keeps every job in its place until it's emptied. Only then does goesOut judge them.
type outbox struct {
	jobs []Job
	// Where each phone's jobs are.
	places map[string][]int
	// How many jobs had been queued when each piece of news last came.
	queuedBefore map[news]int
}

// News is something that overtakes the jobs that a phone already has in the outbox.
type news struct {
	phone string
	what  any // An instruction that calls jobs off, or an agreed.
}

// agreed is the news that an invoice has gone into an agreement.
type agreed struct{ invoice string }

func newOutbox() outbox {
	return outbox{places: map[string][]int{}, queuedBefore: map[news]int{}}
}

// goesOut reports whether the job in this place is still to be carried out. It's the whole rule.
func (o *outbox) goesOut(place int) bool {
	job := o.jobs[place]
	since := func(what any) bool { return place < o.queuedBefore[news{job.Phone, what}] }
	isSettled := func(invoice string) bool { return since(steward.InstructionStopCollection{Invoice: invoice}) }

	// A notice from before an agreement would ask for the whole debt.
	mayAsk := func(invoice string) bool { return !isSettled(invoice) && !since(agreed{invoice}) }

	switch it := job.Instruction.(type) {
	case steward.InstructionRetryCharge:
		return !isSettled(it.Invoice) && !since(steward.InstructionCallOffRetry{Invoice: it.Invoice, Payment: it.Payment})
	case steward.InstructionRemind:
		return mayAsk(it.Invoice)
	case steward.InstructionWarn:
		return mayAsk(it.Invoice) && !since(steward.InstructionCancel{})
	case steward.InstructionOffer:
		return mayAsk(it.Invoice) && !since(steward.InstructionCancel{})
	case steward.InstructionRequestInstallment:
		// Each decision updates this. It can rise again from zero, as when a pending payment fails.
		return it.Remainder > 0
	case steward.InstructionRestrict:
		// Settling its invoice isn't enough, since another may keep the line restricted.
		return !since(steward.InstructionRestore{})
	}
	return true
}

func (o *outbox) outgoing() []Job {
	var jobs []Job
	for place, job := range o.jobs {
		if o.goesOut(place) {
			jobs = append(jobs, job)
		}
	}
	return jobs
}

func (o *outbox) add(phone string, instruction steward.Instruction) {
	switch instruction.(type) {
	case steward.InstructionStopCollection, steward.InstructionCallOffRetry, steward.InstructionCancel, steward.InstructionRestore:
		o.note(phone, instruction)
	}
	o.places[phone] = append(o.places[phone], len(o.jobs))
	o.jobs = append(o.jobs, Job{phone, instruction})
}

func (o *outbox) note(phone string, what any) {
	o.queuedBefore[news{phone, what}] = len(o.jobs)
}

func (o *outbox) hasRetry(phone, invoice, payment string) bool {
	return slices.ContainsFunc(o.places[phone], func(place int) bool {
		retry, ok := o.jobs[place].Instruction.(steward.InstructionRetryCharge)
		return ok && retry.Invoice == invoice && retry.Payment == payment
	})
}
